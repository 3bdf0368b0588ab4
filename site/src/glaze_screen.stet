// One glaze, for its potter or the keeper.
import calls
import icons { Icon }
import messages
import router
import widgets/dialog
import ../../src/account
import ../../src/buckets
import ../../src/glazes { Sheet }
import ../../src/materials
import ../../src/recipes
import ./bucket_list { BucketList }
import ./comparison { MakeupReport }
import ./layout { Heading, Shell }
import ./standing_card { StandingCard }
import ./verdict_list { VerdictList }
import ./weighing_table { WeighingTable }

table Say                | text: Literal? {
  yours                  | `Only you and the keeper can see this page.`
  theirs(potter: Text)   | `This is {potter}'s private recipe.`
  change                 | `Edit the recipe`
  delete                 | `Delete`
  ask_delete(name: Text) | `Delete {name}?`
  delete_detail          | `Its recipe, its test firings, its buckets and any approval will be gone for good. Loads keep their lines. Once a glaze has been judged, its name can't be used again.`
  makeup                 | `Makeup`
  firings                | `Test firings`
  recipe                 | `Recipe`
}

Say is translated

view GlazeScreen(id: Text) at "/glazes/{id}" in Shell {
  live me = await Server.account.me()
  live sheet = await Server.glazes.one(id)
  live stock = await Server.materials.list()
  live recorded = await Server.buckets.of_glaze(id)

  <Heading
    title={@sheet.written.name}
    about={say(if @sheet.is_mine { :yours } else { :theirs(@sheet.potter) })}
  >
    if @sheet.is_mine {
      <DeleteButton sheet={@sheet}/>
      <a class="button" href="/glazes/{id}/edit"><Icon name={icons.pencil}/>{say(:change)}</a>
    }
  </Heading>
  <StandingCard sheet={@sheet} stock={@stock} is_keeper={@me.is_keeper}/>
  <section>
    <h2>{say(:makeup)}</h2>
    <MakeupReport today={@sheet.mix} sheet={@sheet}/>
  </section>
  <div class="columns recipe-and-firings">
    <section>
      <h2>{say(:recipe)}</h2>
      <WeighingTable portions={@sheet.mix} stock={@stock}/>
      if not @sheet.written.notes.is_blank() { <p class="note">{@sheet.written.notes}</p> }
    </section>
    <section>
      <h2>{say(:firings)}</h2>
      <VerdictList verdicts={@sheet.verdicts} stock={@stock}/>
    </section>
  </div>
  <BucketList sheet={@sheet} recorded={@recorded} stock={@stock}/>
}

view DeleteButton(sheet: Sheet) {
  live decision = calls.deciding_on(sheet.written)

  fn delete() {
    question = say(:ask_delete(sheet.written.name))
    if await dialog.confirm(
      question,
      detail: say(:delete_detail),
      accept: say(:delete),
      is_destructive: true,
    ) {
      await Server.recipes.delete(sheet.id, @decision.seen)
      router.replace("/glazes")
    }
  }

  <button class="ghost" on.click={await delete()}><Icon name={icons.trash}/>{say(:delete)}</button>
}
