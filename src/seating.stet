// How a survey's ants are spread over its cores. Each ant that's being followed has a seat.

pub data Seating { cores: Int, seats_each: Int } where cores >= 1, 1 <= seats_each <= 2

pub fn Seating.seats(self) -> Int { @cores * @seats_each }
