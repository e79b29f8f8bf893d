// Gives each input on the command line its label, and a source to read it.
import ./output { Label }
import ./source { Source }
import ./tags

pub data Input {
  name: Text,
  path: Path?,  // none for standard input
}

pub fn Input.stdin() -> Input { Input { name: "standard input", path: none } }

pub fn sources_for(inputs: [Input], is_tagged: Bool) -> List<Source> {
  input_tags = tags_for(inputs, is_tagged)
  var sources = List<Source>()
  for position, input in inputs {
    label = Label { position, name: input.name, tag: input_tags[position] }
    sources.push(Source(label, input.path))
  }

  sources
}

fn tags_for(inputs: [Input], is_tagged: Bool) -> List<Text?> {
  if not is_tagged { return List.filled(inputs.size, none) }
  tags.for_names(inputs.map(input => input.name)).map(tag => some(tag))
}
