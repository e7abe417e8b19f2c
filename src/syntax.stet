// The engine's Go source as a small tree, with every name resolved. syntax.go builds it.
//
// Nodes refer to each other by position in the Program's lists, since a deeply nested value can't
// be passed from Go.

pub data SourceFile { name: Text, text: Text }

// A stretch of source. `file` is a position in the list of files, and `start` and `end` count
// bytes.
pub data Site { file: Int, line: Int, start: Int, end: Int }

pub type FunctionId = distinct Int

pub data Program {
  functions: List<Function>,
  registries: List<Registry>,
  fields: List<Text>,  // Every field of a named struct, written as `VM.stack`.
}

pub fn Program.function(self, id: FunctionId) -> read Function { @functions[Int(id)] }

pub data Function {
  name: Text,  // A method is written as `VM.push`.
}

// A package-level array, slice or map whose keys are named constants.
pub data Registry { name: Text, entries: List<Entry> }

// `function` is none if the entry isn't plainly a function, as when a call computes it.
pub data Entry { key: Text, site: Site, function: FunctionId? }

pub data InvalidSource { message: Text }

pub port Go {
  // Reads the files of one package.
  parse(files: [SourceFile]) readonly -> Program fails InvalidSource
}
