// The presenters' copy. It keeps hints and directions, which they need to see but don't read out.
import ./clock { Length, show_length, show_time }
import ./passage { Passage }
import ./plan { Plan }
import ./speech { Speech }
import ./spelling { spelled }
import ./story { Item, Paragraph }
import ./wording { Wording, written }

pub type Figures = as_written | in_words

// The copy is a list of these, with a blank line between one and the next.
type Block =
  | heading(title: Text)
  | paragraph(Paragraph)
  | clip(length: Length, title: Text)
  | pictures(length: Length, title: Text)
  | end_of_pictures
  | fixed_time(time: Int, ending: Text)

spec fn on_air(plan: Plan) -> [Passage] {
  range_list(0, plan.slots.size)
    .filter(at => not plan.slots[at].is_dropped)
    .filter(
      at => not (plan.segment.passages[at].heading.has_kill
        and plan.segment.passages[at].items.is_empty())
    )
    .map(at => plan.segment.passages[at])
}

spec fn blocks_for_item(item: Item) -> [Block] {
  match item {
    :live(paragraph) => [:paragraph(paragraph)]
    :clip(clip) => [:clip(clip.length, clip.title)]
    :pictures(pictures) => [Block.pictures(pictures.length, pictures.title)]
      + pictures.paragraphs.map(paragraph => Block.paragraph(paragraph))
      + [Block.end_of_pictures]
  }
}

// Every item of the passages, in order, with a story's heading above its first passage.
spec fn blocks_for(passages: [Passage]) -> [Block] {
  last = passages.last() else return []
  earlier = passages[..passages.size - 1]
  starts_story = earlier.last()?.heading.line != last.heading.line
  blocks_for(earlier)
    + (if starts_story { [Block.heading(last.heading.title)] } else { [] })
    + last.items.flat_map(blocks_for_item)
}

fn kept_passages(plan: Plan) -> List<Passage> {
  claim result == on_air(plan)

  var kept = List<Passage>()
  for at, passage in plan.segment.passages {
    if not plan.slots[at].is_dropped and not passage.is_story_emptied() { kept.push(passage) }
  }

  kept
}

fn add_items(edit blocks: List<Block>, take items: List<Item>) {
  claim blocks == old blocks + (old items).flat_map(blocks_for_item)

  for item in take items { add_item(edit blocks, item) }
}

fn add_item(edit blocks: List<Block>, take item: Item) {
  claim blocks == old blocks + blocks_for_item(old item)

  match take item {
    :live(paragraph) => blocks.push(:paragraph(paragraph))
    :clip(clip) => blocks.push(:clip(clip.length, clip.title))
    :pictures(pictures) => {
      blocks.push(:pictures(pictures.length, pictures.title))
      for paragraph in take pictures.paragraphs { blocks.push(:paragraph(paragraph)) }
      blocks.push(:end_of_pictures)
    }
  }
}

fn segment_blocks(plan: Plan) -> List<Block> {
  claim result
    == blocks_for(on_air(plan)) + [Block.fixed_time(plan.segment.deadline, plan.segment.ending)]

  var blocks = List<Block>(), story_line: Int? = none
  for at, passage in take kept_passages(plan) {
    invariant blocks == blocks_for(on_air(plan)[..at])
    invariant story_line == on_air(plan)[..at].last()?.heading.line

    if story_line != passage.heading.line { blocks.push(:heading(passage.heading.title)) }
    story_line = passage.heading.line
    add_items(edit blocks, passage.items)
  }

  blocks.push(:fixed_time(plan.segment.deadline, plan.segment.ending))
  blocks
}

// Every paragraph names its reader, since the one that first did may have been dropped.
fn paragraph_text(paragraph: Paragraph, style: Figures) -> Text {
  claim if paragraph is :directions(text) { result == text }
  claim if paragraph is :speech(speech) and style is :as_written {
    result == speech.presenter.name.bytes + ": " + written(speech.wording.pieces)
  }

  claim if paragraph is :speech(speech) and style is :in_words {
    result == speech.presenter.name.bytes + ": " + written(spelled(speech).wording.pieces)
  }

  match paragraph {
    :speech(speech) => {
      var text = "{speech.presenter.name}: "
      match style {
        :as_written => for piece in speech.wording.pieces { text.add(piece.text()) }
        :in_words => for piece in spelled(speech).wording.pieces { text.add(piece.text()) }
      }

      text
    }
    :directions(text) => text
  }
}

fn cue(kind: Str, length: Length, title: Str) -> Text {
  if title.is_empty() {
    "[{kind} {show_length(length)}]"
  } else {
    "[{kind} {show_length(length)} {title}]"
  }
}

fn Block.text(self, style: Figures) -> Text {
  claim if self is :paragraph(paragraph) { result == paragraph_text(paragraph, style) }

  match self {
    :heading(title) => "== {title} =="
    :paragraph(paragraph) => paragraph_text(paragraph, style)
    :clip(length, title) => cue("CLIP", length, title)
    :pictures(length, title) => cue("PICTURES", length, title)
    :end_of_pictures => "[END OF PICTURES]"
    :fixed_time(time, ending) => "== {show_time(time)} {ending} =="
  }
}

pub fn write(title: Text?, plans: [Plan], style: Figures) -> Text {
  claim result
    == (if title is some(text) { text.bytes + "\n\n" } else { [] })
      + plans.flat_map(segment_blocks).map(block => block.text(style)).join("\n\n")
      + "\n"

  top = if title is some(text) { "{text}\n\n" } else { "" }
  top + plans.flat_map(segment_blocks).map(block => block.text(style)).join("\n\n") + "\n"
}
