import ./helpers { stays_of, stops_of }
import ./script { steps_from }

const meeting = """
  Ada starts A2 blue 1
  Bo starts F2 red 1
  Ada goes RRR
  Ada absorbs Bo
  Cy starts A5 red 1
  Cy goes R
  """

test "tracks run side by side, and a droplet holds still for its partner" {
  stays = stays_of(meeting)
  expect stays.map(stay => stay.arrives) == [0, 0, 1, 2, 3, 4, 0, 1]
  expect stays[1].leaves == 4
  expect last_tick(stays) == 4
}

test "a wait delays what depends on it, and nothing else" {
  stays = schedule(steps_from(meeting), stops_of(meeting), [0, 0, 0, 2, 0, 0, 0, 0])
  expect stays.map(stay => stay.arrives) == [0, 0, 1, 4, 5, 6, 0, 1]
}

test "a droplet comes on when it's due, and its partner holds for it" {
  stays = stays_of("Ada starts A5 red 1\nBo starts A3 clear 2 at 2\nAda absorbs Bo")
  expect stays.map(stay => stay.arrives) == [0, 2, 3]
}

expect last_tick([]) == 0
