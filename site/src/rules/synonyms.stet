// Groups of terms that all mean the same skill.
import json { Json }

pub data Group { key id: Int, terms: List<Text> }
pub Group is Json

const starters = """
  communication, presenting, explaining, briefing
  mentoring, coaching
  collaboration, teamwork, partnering
  customer, client
  customer service, customer support, customer care
  A/B testing, split testing, experimentation
  machine learning, ML
  data pipelines, ETL, ELT
  user research, usability testing, user interviews
  UX, user experience
  accessibility, a11y, WCAG
  JavaScript, JS
  Node.js, Node, NodeJS
  React, React.js, ReactJS
  Go, Golang
  PostgreSQL, Postgres
  Kubernetes, K8s
  AWS, Amazon Web Services
  GCP, Google Cloud
  CI/CD, continuous integration, continuous delivery
  SEO, search engine optimization
  EHR, EMR, electronic health records
  bachelor's, BS, B.S., BSc, B.Sc., BA, B.A.
  PhD, Ph.D., doctorate
  """

pub fn starter_groups() -> List<Group> {
  lines = starters.lines()
  List.filled_by(lines.size, id => Group {
    id,
    terms: lines[id].split_text(", ").map(term => "{term}"),
  })
}

// The new group goes first, where she'll see it. Returns its id.
pub fn add_group(edit groups: List<Group>, terms: [Text]) -> Int {
  id = 1 + (groups.map(group => group.id).max() else 0)
  groups.retain(group => not group.terms.is_empty())
  groups.insert(0, Group { id, terms })
  id
}

// A group goes when its last term does.
pub fn set_terms(edit groups: List<Group>, id: Int, terms: [Text]) {
  at = groups.find_where(group => group.id == id) else return
  if terms.is_empty() { _ = groups.remove(at) } else { groups[at].terms = terms }
}
