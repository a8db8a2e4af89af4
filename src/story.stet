// What a story is made of, and how long each part runs.
import ./clock { Length }
import ./speech { Speech }

pub type Paragraph = speech(Speech) | directions(Text)

// Pictures, with any paragraphs that are read over them.
pub data Pictures { title: Text, length: Length, paragraphs: List<Paragraph> = [] }

// A recording with its own sound.
pub data Clip { title: Text, length: Length }

pub type Item = live(Paragraph) | pictures(Pictures) | clip(Clip)

fn Paragraph.length(self) -> Length {
  claim result == if self is :speech(speech) { speech.length } else { 0 }

  match self {
    :speech(speech) => speech.length
    :directions(_) => 0
  }
}

pub fn Item.length(self) -> Length {
  claim if self is :live(:directions(_)) { result == 0 }
  claim if self is :live(:speech(speech)) { result == speech.length }
  claim if self is :clip(clip) { result == clip.length }

  // Neither the pictures nor the speech is cut short, and they're never added together.
  claim if self is :pictures(pictures) {
    spoken = pictures.paragraphs.sum(paragraph => paragraph.length())
    result >= pictures.length
      and result >= spoken
      and (result == pictures.length or result == spoken)
  }

  match self {
    :live(paragraph) => paragraph.length()
    :pictures(pictures) =>
      max(pictures.length, pictures.paragraphs.sum(paragraph => paragraph.length()))
    :clip(clip) => clip.length
  }
}

pub fn Item.is_spoken(self) -> Bool {
  match self {
    :live(paragraph) => paragraph is :speech(_)
    :pictures(pictures) => pictures.paragraphs.any(paragraph => paragraph is :speech(_))
    :clip(_) => false
  }
}
