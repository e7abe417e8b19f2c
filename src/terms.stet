// Names the values that code computes. Two that get the same term are equal on any run, and a term
// lists the others that it may depend on.
import big { Integer }
import ./linear { Span, whole }
import ./syntax { Operator, PlaceId }

pub type Term = distinct Int

// A field's or an element's place holds a *version*, which changes with each store to it.
pub type Shape =
  // Two values of one of these shapes are equal if its parts are.
  | start(PlaceId)
  | number(Integer)
  | offset(from: Term, amount: Integer)
  | arithmetic(operator: Operator, left: Term, right: Term, limits: Span)
  | convert(inner: Term, limits: Span)
  | load(place: PlaceId, version: Term, owner: Term, position: Term?)
  // These only say where a value came from.
  | any_in(PlaceId)                   // It was read from somewhere in the place.
  | store(owner: Term?, value: Term)  // A version. With `owner`, that one's field was set.
  | snapshot(of: Term, taken: Int)    // A copy of a struct, as it was then.
  | slice(of: Term)
  | choice  // It's one of its `sources`.
  // A result of a call that wasn't traced, or what it stored.
  | answer(function: Text, position: Int?)
  | mixture

// It's made from its `sources`. Its `influences` only had a say in it, as a position or a test
// does.
pub data Node { shape: Shape, sources: List<Term> = [], influences: List<Term> = [] }

pub type Terms { pub readonly nodes: List<Node>, known: Map<Shape, Term> }

pub fn Terms.new() -> Terms { Terms { nodes: [], known: Map() } }

pub fn Terms.node(self, term: Term) -> read Node { @nodes[Int(term)] }

// Returns a term that's not known to equal any other.
pub fn Terms.add(edit self, take node: Node) -> Term {
  @nodes.push(node)
  Term(@nodes.size - 1)
}

// Returns the one term of this shape.
pub fn Terms.share(edit self, take node: Node) -> Term {
  if @known.get(node.shape) is some(term) { return term }
  @known[node.shape] = Term(@nodes.size)
  @add(node)
}

pub fn Terms.has(self, shape: Shape) -> Bool { @known.has(shape) }

pub fn Terms.mix(edit self, sources: [Term], influences: [Term] = []) -> Term {
  @add(Node { shape: :mixture, sources, influences })
}

pub fn Terms.choose(edit self, sources: [Term], tests: [Term] = []) -> Term {
  @add(Node { shape: :choice, sources, influences: tests })
}

// A loop's later rounds add to what a value may be at its head.
pub fn Terms.widen(edit self, choice: Term, source: Term, tests: [Term]) {
  @nodes[Int(choice)].sources.push(source)
  @nodes[Int(choice)].influences.extend(tests)
}

// Returns the values that a term may be, by the branches that were taken on the way to it. It's
// none if one of them has no term.
pub fn Terms.alternatives(self, term: Term) -> List<Term>? {
  :load(place, version, owner, position) = @node(term).shape else return @branches_of(term)
  var found = Set<Term>()
  for each in @branches_of(version) {
    if @node(each).shape is :store(stored_in, value) and stored_in == owner {
      found.add(value)
    } else {
      found.add(try @known.get(:load(place, each, owner, position)))
    }
  }

  found.keys()
}

// A choice with no test comes after a loop or a call, inside which one term may be several values.
fn Terms.branches_of(self, term: Term) -> List<Term> {
  var found = List<Term>(), seen = Set<Term>(), pending: List<Term> = [term]
  while pending.pop() is some(next) {
    if seen.has(next) { continue }
    seen.add(next)
    node = @node(next)
    if node.shape is :choice and not node.influences.is_empty() {
      pending.extend(node.sources)
    } else {
      found.push(next)
    }
  }

  found
}

// Splits `pc + 1` into `pc` and 1. A plain number has no first part.
pub fn Terms.split(self, term: Term) -> (Term?, Integer) {
  match @node(term).shape {
    :number(n) => (none, n)
    :offset(from, amount) => (from, amount)
    else => (term, whole(0))
  }
}

// Sums with a number are put in one form, so that `pc + 1 - 1` is `pc`. A narrow one may wrap.
pub fn Terms.calculate(
  edit self,
  operator: Operator,
  left: Term,
  right: Term,
  limits: Span,
) -> Term {
  is_wide = limits.last.compare(whole(i32.max_value())) > 0
  (from, offset) = @split(left)
  if is_wide
      and operator is :add | :subtract
      and from is some(start)
      and @split(right) is (none, n) {
    amount = if operator is :add { offset.add(n) } else { offset.sub(n) }
    if amount.is_zero() { return start }
    return @share(Node { shape: :offset(start, amount), sources: [start] })
  }

  @share(Node { shape: :arithmetic(operator, left, right, limits), sources: [left, right] })
}
