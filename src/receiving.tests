import random
import system { FakeDisk }
import ./whole

with Fs, Disk = FakeDisk.new()

locked port Ear = Heard { add, all }

type Heard { bytes: List<u8> = [] }

fn Heard.add(edit self, part: [u8]) { @bytes.extend(part) }
fn Heard.all(self) -> List<u8> { @bytes }

fn listen_once(light: [u8]) -> Hearing {
  Fs.files["light"] = light
  listen_without_holding(LightFile.new(io.open("light"), light.size))
}

test "a story that isn't held is read again" with Ear = Heard {} {
  story = random.new(1).bytes(1000)
  hearing = listen_once(whole.record(story, 32))
  expect hearing.bear.finish() == 32
  hearing.retell(part => Ear.add(part))
  expect Ear.all() == story
}

test "no changed part is told, even from a recording that's sound" with Ear = Heard {} {
  hearing = listen_once(whole.record("Good night, moon.", 32))
  var damaged = whole.record("Good night, moon.", 32)
  damaged[20] ^= 1
  Fs.files["light"] = each(damaged, whole.record("Good night, room.", 32))
  expect hearing.retell(part => Ear.add(part)) fails io.Error { reason: :changed, .. }
  expect Ear.all().is_empty()
}
