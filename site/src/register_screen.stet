// The first screen.
import messages
import ./layout { Heading, Shell }

table Say | text: Literal? {
  title   | `Glaze register`
}

Say is translated

view RegisterScreen() at "/" in Shell {
  <Heading title={say(:title)}/>
}
