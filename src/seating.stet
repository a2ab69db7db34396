// How a survey's ants are spread over its cores and its memory.
//
// An ant is first tried on a seat's share of the memory. If it lacks room, it's tried again from
// the start on a whole core's share, and then on all of the memory. So a survey's rows don't depend
// on how many cores it has.

// Each ant that's being followed has a seat.
pub data Seating { cores: Size, seats_each: Int } where cores >= 1, 1 <= seats_each <= 2

pub type Share = seat | core | all

pub fn Seating.seats(self) -> Int { @cores * @seats_each }

// Returns how many such shares the memory is divided into.
pub fn Seating.count_of(self, share: Share) -> Int {
  match share {
    :seat => @seats()
    :core => @cores
    :all => 1
  }
}

// Returns the share for an ant's next try, passing over any that's no larger than the one it had.
pub fn Seating.larger_than(self, had: Share) -> Share? {
  claim if result is some(next) { @count_of(next) < @count_of(had) }

  // An ant isn't given up on until it has had all of the memory.
  claim if result is none { @count_of(had) == 1 }

  if had is :seat and @seats_each > 1 { return :core }
  if had is not :all and @cores > 1 { return :all }
  none
}

expect Seating { cores: 4, seats_each: 2 }.larger_than(:seat) == :core
expect Seating { cores: 4, seats_each: 2 }.larger_than(:core) == :all
expect Seating { cores: 4, seats_each: 1 }.larger_than(:seat) == :all
expect Seating { cores: 1, seats_each: 2 }.larger_than(:core) is none
