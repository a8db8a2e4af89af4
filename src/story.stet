// What a story is made of, and how long each part runs.
import ./clock { Length }
import ./speech { Speech }

pub type Paragraph = speech(Speech) | directions(Text)

// Pictures, with any paragraphs that are read over them.
pub data Pictures { title: Text, length: Length, paragraphs: List<Paragraph> = [] }

// A recording with its own sound.
pub data Clip { title: Text, length: Length, line: Int }

pub type Item = live(Paragraph) | pictures(Pictures) | clip(Clip)

fn Paragraph.length(self) -> Length {
  claim result == if self is :speech(speech) { speech.length } else { 0 }

  match self {
    :speech(speech) => speech.length
    :directions(_) => 0
  }
}

pub fn Item.length(self) -> Length {
  claim if self is :live(:directions(_)) { result == 0 }
  claim if self is :live(:speech(speech)) { result == speech.length }
  claim if self is :clip(clip) { result == clip.length }

  // Neither the pictures nor the speech is cut short, and they're never added together.
  claim if self is :pictures(pictures) {
    spoken = pictures.paragraphs.sum(paragraph => paragraph.length())
    result >= pictures.length
      and result >= spoken
      and (result == pictures.length or result == spoken)
  }

  match self {
    :live(paragraph) => paragraph.length()
    :pictures(pictures) =>
      max(pictures.length, pictures.paragraphs.sum(paragraph => paragraph.length()))
    :clip(clip) => clip.length
  }
}

// The most that its length can be short by, since each paragraph's is rounded down.
pub fn Item.rounding(self) -> Length {
  match self {
    :live(_) => 1
    :pictures(pictures) => pictures.paragraphs.size
    :clip(_) => 0
  }
}

fn Paragraph.is_spoken(self) -> Bool { self is :speech(speech) and speech.has_words }

// Only what's spoken can introduce a clip.
pub fn Item.is_spoken(self) -> Bool {
  // It takes a presenter with words to say. Pictures, directions and punctuation aren't enough.
  claim result
    == ((self is :live(:speech(speech)) and speech.has_words)
      or (self is :pictures(pictures)
        and any paragraph in pictures.paragraphs { paragraph is :speech(over) and over.has_words }))

  match self {
    :live(paragraph) => paragraph.is_spoken()
    :pictures(pictures) => pictures.paragraphs.any(paragraph => paragraph.is_spoken())
    :clip(_) => false
  }
}
