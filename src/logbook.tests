import ./plain_light { dark, light_of, told }

fn log_of(slots: [Bool]) -> Text { text(listening.listen(light_of(slots))) }

test "a bear that comes in late logs what it lost, and each repeat" {
  telling = told("Sleep\n", 1)
  expect log_of(dark(3) + telling[1024..] + telling + telling) == """
    0-1026 lost
    1027-3074 story 1, 6 bytes, dimmer 1
    3075-5122 story 1, 6 bytes, dimmer 1, again
    5123-5127 lost
    1 story, 2 tellings, 1032 slots lost

    """
}

test "an empty story counts, and a count of 1 is singular" {
  expect log_of(dark(2) + told("", 1) + told("a", 1)) == """
    0-1 lost
    2-1537 story 1, 0 bytes, dimmer 1
    1538-3073 story 2, 1 byte, dimmer 1
    3074-3079 lost
    2 stories, 2 tellings, 8 slots lost

    """
}

test "one lost slot is a stretch, and a new story after a repeat isn't a repeat" {
  (a, b, c) = (told("a", 32), told("b", 32), told("c", 32))
  expect log_of(a + b + dark(1) + a + b + dark(7) + c) == """
    0-511 story 1, 1 byte, dimmer 32
    512-1023 story 2, 1 byte, dimmer 32
    1024-1024 lost
    1025-1536 story 1, 1 byte, dimmer 32, again
    1537-2048 story 2, 1 byte, dimmer 32, again
    2049-2055 lost
    2056-2567 story 3, 1 byte, dimmer 32
    3 stories, 5 tellings, 8 slots lost

    """
}

test "numbers have no commas" {
  expect log_of(told(List.filled(1004, u8(1)), 32))
    == "0-8703 story 1, 1004 bytes, dimmer 32\n1 story, 1 telling, 0 slots lost\n"
}

expect log_of([]) == "0 stories, 0 tellings, 0 slots lost\n"
