import ../rules/needs { Need, Skill }

// A need's words and brackets, with a `chip` for each skill.
pub view Wording(need: Need, chip: view(Skill)) {
  <div class="wording">
    for i, part in need.parts() key i {
      match part {
        :skill(skill) => chip(skill)
        :word_and => <i>" and "</i>
        :word_or => <i>" or "</i>
        :open => <span class="bracket">"("</span>
        :close => <span class="bracket closing">")"</span>
      }
    }
  </div>
}
