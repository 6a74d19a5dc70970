# rumors
Holds news until it can ride on a packet that you're sending anyway.
