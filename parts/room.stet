// The calls that read and change the room for news in a timer's packet.

part of rumors

// Returns the room for news in a timer's packet that's now in force.
pub fn Rumors.timer_room(self) -> Room { @settings.timer_room }

// Changes the room for news in a timer's packet, and nothing else. It fails if the room is
// negative, or if a waiting item needs more, since its timer could then never send it.
pub fn Rumors.set_timer_room(edit self, room: Int) fails RoomTooSmall {
  claim succeeds == (old self).all_fit(room)
  claim if succeeds { @timer_room() == room } else { identical(self, old self) }

  // Nothing is sent or dropped, no timer moves, and the other settings stay as they are.
  claim identical(self, Rumors { ..old self, settings: @settings })
  claim @settings == Settings { ..old @settings, timer_room: @timer_room() }

  // A refusal gives the least room that would have been taken.
  claim if fails RoomTooSmall(refusal) {
    refusal.room == room and @all_fit(refusal.least_room) and not @all_fit(refusal.least_room - 1)
  }

  // Every item fits the room that's in force, so only a smaller one has to visit them.
  if room < @settings.timer_room {
    least_room = @backlog.largest_size()
    if room < least_room { fail RoomTooSmall { room, least_room } }
  }

  @settings.timer_room = room
}

// Only the claims above use this term.

// The room isn't negative, and each waiting item would fit in it alone.
spec fn Rumors.all_fit(self, room: Int) -> Bool {
  room >= 0
    and every _, item in @backlog.items { item.payload.size + @settings.item_overhead <= room }
}
