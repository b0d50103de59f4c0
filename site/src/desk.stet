// The texts that she's working on.
import ./example
import ./rules/synonyms

pub type Document = posting | resume | letter

pub var posting: Text = example.posting
pub var resume: Text = example.resume
pub var letter: Text = example.letter
pub var groups = synonyms.starter_groups()

pub fn write(document: Document, text: Str) {
  match document {
    :posting => @posting = text
    :resume => @resume = text
    :letter => @letter = text
  }
}
