// Plays another program, which meddles with the file "story" as it's read, for the tests.
import file_details
import io
import tasks
import ./story_reader { max_short_story }

pub const part_bytes = max_short_story / 2

// Up to two parts make a short story, and more make a long one.
pub type Parts = Int where 0 <= it <= 4

// The story's reader takes a turn, or the other program does.
pub type Step = read_part | read_rest | meddle(Meddling)

pub type Meddling =
  | write(Extent)
  | write_and_put_time_back(Extent)
  | resize(Parts)
  | replace(Parts)  // gives the name "story" to a new file, with the old one's time
  | add_name
  | remove_name

pub type Extent = whole_file | few_bytes(after: Parts)

// It keeps the file open, so it can go on writing when the last name has gone.
pub type Meddler {
  file: io.File,
  names: List<Text>,
  pub readonly stories: List<List<u8>>,  // the first, and what the file held after each change
}

pub fn Meddler.new(parts: Parts) -> Meddler {
  story = List.filled(parts * part_bytes, u8(1))
  io.save("story", story)
  Meddler { file: io.open_to_write("story"), names: ["story"], stories: [story] }
}

pub fn Meddler.act(edit self, meddling: Meddling) {
  _ = tasks.sleep(1s)  // The disk's clock moves on.
  modified = @file.stat().modified
  match meddling {
    :write(extent) => @write(extent)
    :write_and_put_time_back(extent) => {
      @write(extent)
      file_details.set_metadata(@file, modified: modified)
    }
    :resize(parts) => @file.resize(parts * part_bytes)
    :replace(parts) => {
      io.save("story", List.filled(parts * part_bytes, @new_byte()))
      @file = io.open_to_write("story")
      @names.push_unique("story")
      file_details.set_metadata(@file, modified: modified)
    }
    :add_name => if @names.last() is some(name) {
      file_details.make_hard_link("./{name}", "./{name}+")
      @names.push("{name}+")
    }
    :remove_name => if @names.pop() is some(name) { io.remove("./{name}") }
  }

  @stories.push_unique(@file.read_all())
}

fn Meddler.write(self, extent: Extent) {
  match extent {
    :whole_file => @file.write_at(0, List.filled(@file.size(), @new_byte()))
    :few_bytes(after) => @file.write_at(after * part_bytes, [@new_byte(); 3])
  }
}

// No story so far has had this byte.
fn Meddler.new_byte(self) -> u8 { u8(@stories.size + 1) }
