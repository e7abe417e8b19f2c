// Says which part of a value an expression such as `vm.stack` or `*vm` stands for.

// A field of a named struct, as a table gives it.
pub data Field { struct_name: Text, name: Text }

pub fn Field.show(self) -> Text { "{@struct_name}.{@name}" }

pub type Member =
  | field(Field)
  // Its owner's type isn't known, or goes by several names. So it may be any field of this name.
  | doubtful_field(name: Text)
  | anonymous_field(name: Text)  // Its struct has no name.
  | whole(struct_name: Text)     // All of a struct's fields at once, as in `*vm`.
  | pointee                      // What a pointer leads to, if that's no named struct.

pub fn Member.struct_name(self) -> Str? {
  match self {
    :field(field) => field.struct_name
    :whole(struct_name) => struct_name
    :doubtful_field(_) | :anonymous_field(_) | :pointee => none
  }
}

pub fn Member.field_name(self) -> Str? {
  match self {
    :field(field) => field.name
    :doubtful_field(name) | :anonymous_field(name) => name
    :whole(_) | :pointee => none
  }
}

// Says whether it's written with a star, as `*p` is.
pub fn Member.is_dereference(self) -> Bool { self is :whole(_) | :pointee }

pub fn Member.may_name(self, wanted: Field) -> Bool {
  match self {
    :field(field) => field == wanted
    :doubtful_field(name) => name == wanted.name
    :anonymous_field(_) | :whole(_) | :pointee => false
  }
}

pub fn Member.may_be(self, other: Member) -> Bool {
  self == other or (self is :doubtful_field(name) and other.field_name() == name)
}

// This is how a report writes it.
pub fn Member.show(self) -> Text {
  match self {
    :field(field) => field.show()
    :doubtful_field(name) => "?.{name}"
    :anonymous_field(name) => ".{name}"
    :whole(struct_name) => "{struct_name}.*"
    :pointee => ".*"
  }
}
