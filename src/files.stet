// Reads and writes the user's files, and says which file a problem is in.
import cli
import io
import ./mesh { Defects }
import ./surface { Surface }
import ./surface_file { Contents, file_of, is_file_of }
import ./survey { Survey, SurveyError, has_one_height_per_spot }

// Why a file can't be used.
pub data Refusal { file: Text, reasons: List<Text> }

pub fn Refusal.new(file: cli.File, take reasons: List<Text>) -> Refusal {
  Refusal { file: file.text(), reasons }
}

pub fn load_surface(file: cli.File) -> Surface {
  claim if succeeds {
    any io.read(path, _) returned bytes {
      path == file.path()
        and bytes == file_of(result.mesh.points, result.mesh.sides, result.mesh.stretches)
    }
  }

  surface_file.decode(io.read(file.path())) catch Defects(defects) {
    fail Refusal(file, defects.messages)
  }
}

pub fn load_unchecked(file: cli.File) -> Contents {
  surface_file.decode_unchecked(io.read(file.path())) catch Defects(defects) {
    fail Refusal(file, defects.messages)
  }
}

pub fn load_survey(file: cli.File) -> Survey {
  claim if succeeds { has_one_height_per_spot(result.points) }

  survey.parse(io.read(file.path())) catch SurveyError(e) {
    fail Refusal(file, ["line {e.line}: {e.message}"])
  }
}

// Replaces the file all at once, so that a failure leaves the old one.
pub fn save_surface(file: cli.File, surface: Surface, inputs: [cli.File]) {
  claim before io.save(path, bytes, durable) {
    path == file.path() and is_file_of(bytes, surface.mesh) and durable
  }

  claim before io.save(path, _, _) {
    every input in inputs { io.is_same_file(input.path(), path) returned false }
  }

  claim if succeeds { io.save returned _ }
  claim never uses files except [files.read, io.save]

  for input in inputs {
    if io.is_same_file(input.path(), file.path()) {
      fail Refusal(file, ["it's an input, so choose another name for --out"])
    }
  }

  io.save(file.path(), surface_file.encode(surface))
}
