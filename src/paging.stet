// What a request for one page of a list may ask.
import error
import format { Flat }
import server/http { Later, Request }
import ./queries

type PageSize = Int where 1 <= it <= 100

// `from` is the `next` of the page before.
pub data Paging is http.Query { from: Text = "", limit: PageSize = 50 }

// Reads a list's query. Its type is Paging, or a record of filters that ends with a `Flat<Paging>`.
// This refuses a name that isn't one of those fields, which the library alone would ignore.
pub fn read_list_query<T: http.Input + Parameters>(request: Request, asked: Later<T>) -> T {
  taken = T.parameter_names("")
  for parameter in queries.query_of(request) {
    if not taken.any(name => name == parameter.name) { fail refusal_naming(taken) }
  }

  asked.read()
}

fn refusal_naming(taken: [Literal]) -> error.Error {
  var message: error.Sentence = "the only parameters are {taken[0]}"
  for name in taken[1..] { message = "{message}, {name}" }
  error.bad_request(message, code: "bad_query")
}

// Gives the parameters that a field of this type stands for. `format.names_of` has the same names,
// but a refusal's message can only take them as Literals.
pub trait Parameters {
  note Literal
  parameter_names(field: Literal) -> List<Literal>
}

Flat<T: Parameters> is Parameters {
  fn parameter_names(field: Literal) -> List<Literal> { T.parameter_names(field) }
}

every record of Parameters is Parameters {
  fn parameter_names(_field: Literal) -> List<Literal> {
    var names = List<Literal>()
    for part<Field> in Self { names.append(Field.parameter_names(part.name)) }
    names
  }
}

every other type is Parameters {
  fn parameter_names(field: Literal) -> List<Literal> { [field] }
}
