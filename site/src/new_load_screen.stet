// Where a keeper enters the buckets of a load, and sees each one's glaze and standing.
import calls
import messages
import router
import widgets/combobox { Option }
import ../../src/buckets { Label }
import ../../src/loads
import ./layout { Heading, KeepersOnly }
import ./standings { StandingBadge }

table Say                  | text: Literal? {
  title                    | `Record a load`
  about                    | `Enter every bucket that its pots were dipped in. A load can't be changed once it's saved.`
  numbers                  | `Bucket numbers`
  hint                     | `Put a comma after each number. Empty buckets are allowed.`
  unknown                  | `Unknown`
  empty                    | `Empty`
  not_a_number(text: Text) | `“{text}” isn't a bucket's number.`
  save                     | `Save the load`
  cancel                   | `Cancel`
}

Say is translated

view NewLoadScreen() at "/loads/new" in KeepersOnly {
  var entered: List<Text> = []
  var typed = ""
  live latest = Server.loads.look_up((@entered + words_in([@typed])).filter_map(it => it.to_int()))
  live found = calls.keep_previous(@latest)
  live labels = @found.value else []
  live offered =
    @labels.filter(it => @typed.trim().to_int() == it.number).map(it => option("{it.number}"))

  fn save() {
    // Skipping a mistyped number would leave its bucket out of the load, unchecked.
    numbers = @entered.map(word => word.to_int() else fail calls.invalid(say(:not_a_number(word))))
    _ = await Server.loads.record(numbers)
    router.push("/loads")
  }

  <Heading title={say(:title)} about={say(:about)}/>
  <form class="card load-form" on.submit={await save()}>
    <div class="stack">
      <label for="bucket-numbers">{say(:numbers)}</label>
      <combobox.MultiSelect
        id="bucket-numbers"
        allows_custom={true}
        chosen={@entered.map(option)}
        options={@offered}
        on.search={@typed = value}
        on.change={@entered = words_in(value.map(it => it.value))}
      >
        view row(choice) {
          <Entered word={choice.value} labels={@labels} is_answered={true}/>
        }
        view chip(choice) {
          <Entered word={choice.value} labels={@labels} is_answered={@latest is not none}/>
        }
      </combobox.MultiSelect>
      <small class="muted">{say(:hint)}</small>
    </div>
    <footer>
      <button type="button" on.click={router.push("/loads")}>{say(:cancel)}</button>
      <button class="primary">{say(:save)}</button>
    </footer>
  </form>
}

fn option(word: Text) -> Option { Option { value: word, label: word } }

// A space parts two numbers too, and a repeat counts once.
fn words_in(texts: [Text]) -> List<Text> {
  var words = List<Text>()
  for text in texts {
    for word in text.words() {
      if not words.has(word) { words.push(word) }
    }
  }

  words
}

// Until the server has answered, a number that isn't in `labels` may still be a bucket's.
view Entered(word: Text, labels: List<Label>, is_answered: Bool) {
  <span class="entered">
    <strong>"{word} "</strong>
    if labels.first_where(it => word.to_int() == it.number) is some(label) {
      <span>"{label.glaze_name} "</span>
      <StandingBadge standing={label.standing}/>
      if label.is_empty { <span class="badge">" {say(:empty)}"</span> }
    } else if is_answered {
      <span class="badge danger">{say(:unknown)}</span>
    }
  </span>
}
