// Works out which of a round's values may depend on its opcode. It goes back from the switch's tag
// to what that may be made from, and then forward to all that's made from those.
import ./graph
import ./syntax { PlaceId, Program }
import ./terms { Term, Terms }
import ./trace { Trace }

// What a value is to the opcode. A `container` is a struct or a list that it's in, whose other
// parts say nothing of it. A `key` only helped to find it, as a program counter does.
type Relation = source | container | key

// Some values, and the tests that decided some choices.
pub data Ignored { values: Set<Term> = Set(), choices: (Int, Int) = (0, 0) }

// `suspects` are compared with an instruction's name. `operands` are the operand variable's values,
// which may be packed in one word with the opcode. Nothing depends on it through what's `ignored`.
pub fn dependents(
  program: Program,
  traced: Trace,
  tag: Term,
  suspects: [Term],
  operands: Set<Term>,
  ignored: Ignored = Ignored {},
) -> Set<Int> {
  terms = traced.terms
  found = ancestors(program, traced, tag)
  sources = found.keys().filter(((_, relation)) => relation is :source).map(((term, _)) => term)
  containers =
    found.keys().filter(((_, relation)) => relation is :container).map(((term, _)) => term)
  is_from_call = sources.any(term => terms.node(term).shape is :answer(_, _))
  var starts = sources + suspects.filter(term => match terms.node(term).shape {
    :answer(_, _) => true
    :load(place, _, _, _) if is_from_call and program.place(place).kind is :elements => true
    else => found.has((term, :key))
  })

  readings =
    sources.filter(term => terms.node(term).shape is :load(_, _, _, _) | :any_in(_) | :answer(_, _))
  var users = List.filled(terms.nodes.size, List<Int>()), unpacked = copy users
  for at, node in terms.nodes {
    if ignored.values.has(Term(at)) { continue }
    is_untested = node.shape is :choice and ignored.choices.0 <= at < ignored.choices.1
    inputs = (node.sources + if is_untested { [] } else { node.influences }).map(term => Int(term))
    graph.add_edges(edit users, inputs, at)
    if not operands.has(Term(at)) { graph.add_edges(edit unpacked, inputs, at) }

    takes_container = node.shape is :mixture
      and node.sources.any(
        part => containers.any(held => may_be(program, terms, whole_of(terms, part), held))
      )
    if takes_container or readings.any(reading => may_be(program, terms, Term(at), reading)) {
      starts.push(Term(at))
    }
  }

  graph.reachable(users, [Int(tag)]).union(graph.reachable(unpacked, starts.map(term => Int(term))))
}

// Returns the values that the opcode may have picked from several, other than by a plain `if`.
pub fn picked(traced: Trace, found: Set<Int>) -> Set<Int> {
  var users = List.filled(traced.terms.nodes.size, List<Int>()), picks = List<Int>()
  for at in found {
    node = traced.terms.node(Term(at))
    graph.add_edges(edit users, node.sources.map(term => Int(term)), at)
    is_tested = node.influences.any(test => found.has(Int(test)))
    if node.shape is :choice and is_tested and not traced.forks.has(Term(at)) { picks.push(at) }
  }

  graph.reachable(users, picks)
}

fn ancestors(program: Program, traced: Trace, tag: Term) -> Set<(Term, Relation)> {
  terms = traced.terms
  var found = Set<(Term, Relation)>(), pending: List<(Term, Relation)> = [(tag, :source)]
  while pending.pop() is some((term, given)) {
    node = terms.node(term)
    if node.shape is :number(_) or found.has((term, given)) { continue }
    found.add((term, given))

    // A byte or an element that's looked up or decoded is the opcode in another form.
    is_element = place_of(terms, term) is some(place) and program.place(place).kind is :elements
    relation: Relation = if given is :key and (is_element or traced.bytes.has(term)) {
      :source
    } else {
      given
    }

    found.add((term, relation))
    match node.shape {
      :load(_, _, _, _) | :any_in(_) | :answer(_, _) if relation is :key => {}
      :load(_, version, owner, position) => {
        pending.extend(stored_in(terms, version).map(value => (value, relation)))
        if relation is :source or is_element { pending.push((owner, :container)) }
        if position is some(at) { pending.push((at, :key)) }
      }
      :answer(_, _) => pending.extend(node.influences.map(inputs => (inputs, Relation.key)))
      :slice(of) => pending.push((of, relation))
      :mixture if relation is :container =>
        pending.extend(node.sources.map(part => (part, Relation.key)))
      else => pending.extend(node.sources.map(part => (part, relation)))
    }
  }

  found
}

// Returns the values that were stored on the way to a version of a place.
fn stored_in(terms: Terms, version: Term) -> List<Term> {
  var values = List<Term>(), seen = Set<Term>(), pending: List<Term> = [version]
  while pending.pop() is some(next) {
    if seen.has(next) { continue }
    seen.add(next)
    node = terms.node(next)
    if node.shape is :store(_, value) {
      values.push(value)
      pending.push(node.sources[0])
    } else {
      pending.extend(node.sources)
    }
  }

  values
}

fn place_of(terms: Terms, term: Term) -> PlaceId? {
  if terms.node(term).shape is :load(place, _, _, _) | :any_in(place) { place } else { none }
}

// Returns what a value is a copy or a slice of.
fn whole_of(terms: Terms, term: Term) -> Term {
  var whole = term
  while terms.node(whole).shape is :snapshot(of, _) | :slice(of) { whole = of }
  whole
}

// Says whether a value may be a second reading of what `known` read.
fn may_be(program: Program, terms: Terms, term: Term, known: Term) -> Bool {
  if term == known { return true }
  if terms.node(known).shape is :answer(_, some(_)) {
    return terms.node(term).shape == terms.node(known).shape
  }

  (some(place), some(known_place)) =
    (place_of(terms, term), place_of(terms, known)) else return false

  // A struct overlaps its fields, but they don't overlap it.
  is_shared = program.place(known_place).overlaps.has(place)
    and program.place(place).overlaps.has(known_place)
  (place == known_place or is_shared) and not are_apart(terms, term, known)
}

// `code[pc]` and `code[pc+1]` are apart, and so are their fields.
fn are_apart(terms: Terms, a: Term, b: Term) -> Bool {
  match (terms.node(a).shape, terms.node(b).shape) {
    (:load(_, _, list, some(i)), :load(_, _, other, some(j))) =>
      list == other and i != j and terms.split(i).0 == terms.split(j).0
    (:load(_, _, owner, none), :load(_, _, other, none)) => are_apart(terms, owner, other)
    else => false
  }
}
