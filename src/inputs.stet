// Gives each input on the command line its label, and a source to read it.
import ./output { Label, Mark }
import ./source { Source }
import ./tags

pub data Input {
  name: Text,
  path: Path?,  // none for standard input
}

pub fn Input.stdin() -> Input { Input { name: "standard input", path: none } }

pub fn sources_for(inputs: [Input], is_tagged: Bool) -> List<Source> {
  marks = marks_for(inputs, is_tagged)
  var sources = List<Source>()
  for position, input in inputs {
    label = Label { position, name: input.name, mark: marks[position] }
    sources.push(Source(label, input.path))
  }

  sources
}

// Decides whether the run has tags, headers or neither.
fn marks_for(inputs: [Input], is_tagged: Bool) -> List<Mark> {
  if is_tagged {
    return tags.for_names(inputs.map(input => input.name)).map(tag => Mark.tag(tag))
  }

  List.filled(inputs.size, if inputs.size > 1 { Mark.header } else { Mark.bare })
}
