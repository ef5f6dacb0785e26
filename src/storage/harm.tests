// The ways in which tests spoil one of the journal's files.
pub module

import io

// The first four begin at some byte of the file. A cut just after a flipped bit makes it look like
// a torn write.
pub type Harm = cut | flip | flip_and_cut | zero_rest | overwrite(List<u8>) | lose | to_folder

pub fn harm(path: Path, how: Harm, at: Size = 0) fails io.Error {
  var contents = io.read(path)
  size = contents.size
  if how is :flip | :flip_and_cut and at < size { contents[at] ^= 1 }
  match how {
    :cut => contents.truncate(at)
    :flip => {}
    :flip_and_cut => contents.truncate(at + 20)
    :zero_rest => {
      contents.truncate(at)
      contents.grow_to(size, 0)
    }
    :overwrite(other) => contents = other
    :lose => return io.remove(path)
    :to_folder => {
      io.remove(path)
      io.make_folders(path)
      return io.save("{path}/inside", contents)
    }
  }

  io.save(path, contents)
}
