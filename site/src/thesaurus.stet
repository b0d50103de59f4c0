// Her synonyms, which all of her letters share.
import storage
import ./rules/synonyms

live saved = storage.slot("synonyms", synonyms.starter_groups())
pub live groups = @saved.value

pub fn add_group(terms: List<Text>) -> Int {
  @saved.change(it => synonyms.add_group(edit it, terms))
}

pub fn set_terms(id: Int, terms: List<Text>) {
  @saved.change(it => synonyms.set_terms(edit it, id, terms))
}
