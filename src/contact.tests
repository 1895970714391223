import ./samples { at }

test "a ring may run straight through a corner, but may not cross, touch or double back" {
  expect find_contact([at(0, 0), at(2, 0), at(4, 0), at(4, 4)]) is none
  expect find_contact([at(0, 0), at(4, 4), at(4, 0), at(0, 4)]) == (0, 2)
  expect find_contact([at(0, 0), at(4, 0), at(4, 4), at(2, 0), at(0, 4)]) == (0, 3)
  expect find_contact([at(0, 0), at(4, 0), at(2, 0)]) == (0, 2)
  expect find_contact([at(0, 0), at(4, 0), at(4, 0), at(4, 4)]) is not none
}
