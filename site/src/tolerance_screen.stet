// Where a keeper sets the tolerance.
import editing { Draft }
import messages
import router
import ../../src/tolerance
import ./forecast { ToleranceForecast }
import ./layout { Heading, KeepersOnly }
import ./makeup { PercentField }

table Say | text: Literal? {
  title   | `Tolerance`
  about   | `How far each component may move from the tested makeup, either way. With 1 point for lime, a glaze that was tested at 16% stays approved from 15% to 17%.`
  points  | `points`
  save    | `Save the tolerance`
  cancel  | `Cancel`
}

Say is translated

view ToleranceScreen() at "/materials/tolerance" in KeepersOnly {
  live saved = await Server.tolerance.current()
  var draft = Draft.of(@saved)

  <Heading title={say(:title)} about={say(:about)}/>
  <div class="columns with-forecast">
    <form
      class="card"
      edits={edit @draft}
      key={1}
      on.submit={
        await Server.tolerance.update(form)
        router.push("/materials")
      }
    >
      <div class="percent-fields">
        <PercentField component={:silica} unit={say(:points)} amount={edit @draft.silica}/>
        <PercentField component={:alumina} unit={say(:points)} amount={edit @draft.alumina}/>
        <PercentField component={:lime} unit={say(:points)} amount={edit @draft.lime}/>
        <PercentField component={:magnesia} unit={say(:points)} amount={edit @draft.magnesia}/>
        <PercentField component={:alkalis} unit={say(:points)} amount={edit @draft.alkalis}/>
        <PercentField component={:iron} unit={say(:points)} amount={edit @draft.iron}/>
      </div>
      <footer>
        <button type="button" on.click={router.push("/materials")}>{say(:cancel)}</button>
        <button class="primary">{say(:save)}</button>
      </footer>
    </form>
    if @draft.value() is some(typed) { <ToleranceForecast tolerance={typed}/> }
  </div>
}
