// Notices when a long story's file changes, so that two stories aren't spliced together.
import crc
import file_details
import io
import unix
import ./shrinking { noticing_shrinks }

// What a reading's parts have to add up to.
pub type Rule =
  // This is `report`'s rule, since it reads once. Any story will do that was whole in the file.
  | any_one_story
  // This is `send`'s, since all its tellings have to agree. Only the story that it opened will do.
  | first_story

// Follows one file through all of its readings.
pub type ChangeCheck {
  rule: Rule,
  pub readonly at_first: unix.Metadata,
  checksum: u64 = 0,              // of this reading's parts so far
  earlier_checksum: u64? = none,  // of the last reading that got to the end
}

pub fn ChangeCheck.new(rule: Rule, at_first: unix.Metadata) -> ChangeCheck {
  ChangeCheck { rule, at_first }
}

// Starts a reading. The file is looked at before any read, since its name may now lead to a pipe.
pub fn ChangeCheck.start(edit self, file: io.File) -> io.Reader {
  if @rule is :first_story and @is_touched(file_details.metadata_of(file)) {
    fail file.error(:changed)
  }

  @checksum = 0
  file.reader()
}

// Fills `input` with the reading's next `count` bytes, or fails if they mustn't be used. The file
// is looked at afterward, since it could change between a look and a read.
pub fn ChangeCheck.fill(edit self, edit input: io.Reader, file: io.File, count: Size) {
  filled = noticing_shrinks(() => input.fill(count))
  now = file_details.metadata_of(file)
  if filled < count or @is_written(now) { fail file.error(:changed) }

  @checksum = crc.crc64(@checksum, input.buffered()[..count])
  is_last = input.position() + count == now.size
  if not is_last { return }
  if not @meets_rule(file, now) { fail file.error(:changed) }
  @earlier_checksum = @checksum
}

// Judges a reading that has got to the end.
fn ChangeCheck.meets_rule(self, file: io.File, now: unix.Metadata) -> Bool {
  match @rule {
    :any_one_story => not @is_touched(now) or checksum_of(file) == @checksum
    // Reading a touched file again wouldn't show a write to a part that hadn't been read yet. The
    // earlier reading's checksum shows a write that moved none of the file's times.
    :first_story =>
      not @is_touched(now) and (@earlier_checksum is none or @earlier_checksum == @checksum)
  }
}

// `cp -p` puts `modified` back, but nothing can do that to `changed`. That also moves when the file
// is renamed or removed.
fn ChangeCheck.is_touched(self, now: unix.Metadata) -> Bool {
  not now.is_same_file(@at_first) or @is_written(now) or now.changed != @at_first.changed
}

fn ChangeCheck.is_written(self, now: unix.Metadata) -> Bool {
  now.size != @at_first.size or now.modified != @at_first.modified
}

fn checksum_of(file: io.File) -> u64 {
  var checksum = u64(0)
  noticing_shrinks(() => file.read_with(chunk => { checksum = crc.crc64(checksum, chunk) }))
  checksum
}
