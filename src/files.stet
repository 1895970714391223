// Reads and writes the user's files, and says which file a problem is in.
import cli
import io
import ./mesh { Defects }
import ./surface { Surface }
import ./surface_file { Contents }

// A file was read, but what's in it can't be used.
pub data Refusal { file: Text, reasons: List<Text> }

pub fn load_surface(file: cli.File) -> Surface {
  surface_file.decode(io.read(file.path())) catch Defects(defects) {
    fail Refusal { file: file.text(), reasons: defects.messages }
  }
}

pub fn load_unchecked(file: cli.File) -> Contents {
  surface_file.decode_unchecked(io.read(file.path())) catch Defects(defects) {
    fail Refusal { file: file.text(), reasons: defects.messages }
  }
}
