// The presenters' copy. It keeps hints and directions, which they need to see but don't read out.
import ./clock { Length, show_length, show_time }
import ./figures
import ./plan { Plan }
import ./passage { Passage }
import ./story { Item, Paragraph }
import ./wording { Piece }

pub type Figures = as_written | in_words

fn kept_passages(plan: Plan) -> List<Passage> {
  claim result == range_list(0, plan.slots.size)
    .filter(at => not plan.slots[at].is_dropped)
    .map(at => plan.segment.passages[at])

  var kept = List<Passage>()
  for at, passage in plan.segment.passages {
    if not plan.slots[at].is_dropped { kept.push(passage) }
  }

  kept
}

fn piece_text(piece: Piece, style: Figures) -> Text {
  if style is :in_words and piece is :words(text) { figures.spell(text) } else { piece.text() }
}

// Every paragraph names its reader, since the one that first did may have been dropped.
fn paragraph_text(paragraph: Paragraph, style: Figures) -> Text {
  match paragraph {
    :speech(speech) =>
      "{speech.presenter.name}: {speech.pieces.map(piece => piece_text(piece, style)).join("")}"
    :directions(text) => text
  }
}

fn cue(kind: Str, length: Length, title: Str) -> Text {
  if title.is_empty() {
    "[{kind} {show_length(length)}]"
  } else {
    "[{kind} {show_length(length)} {title}]"
  }
}

fn add_item(edit blocks: List<Text>, item: Item, style: Figures) {
  match item {
    :live(paragraph) => blocks.push(paragraph_text(paragraph, style))
    :clip(clip) => blocks.push(cue("CLIP", clip.length, clip.title))
    :pictures(pictures) => {
      blocks.push(cue("PICTURES", pictures.length, pictures.title))
      for paragraph in pictures.paragraphs { blocks.push(paragraph_text(paragraph, style)) }
      blocks.push("[END OF PICTURES]")
    }
  }
}

pub fn write(title: Text?, plans: [Plan], style: Figures) -> Text {
  var blocks = List<Text>()
  if title is some(text) { blocks.push(text) }
  for plan in plans {
    kept = kept_passages(plan)
    for passages in kept.chunks_by(passage => passage.heading.line) {
      blocks.push("== {passages[0].heading.title} ==")
      for passage in passages {
        for item in passage.items { add_item(edit blocks, item, style) }
      }
    }

    blocks.push("== {show_time(plan.segment.deadline)} {plan.segment.ending} ==")
  }

  blocks.join("\n\n") + "\n"
}
