// Where a keeper marks a batch as mistyped, or undoes that.
import messages
import widgets/dialog
import ../../src/materials

table Say                 | text: Literal? {
  mark                    | `Mark as mistyped`
  mark_of(number: Int)    | `Mark batch {number} as mistyped`
  ask_mark(number: Int)   | `Were batch {number}'s figures mistyped?`
  mark_detail             | `While it's marked, no tile that has it approves anything, and no bucket that has it is approved. Its figures stay, and everyone sees the mark.`
  unmark                  | `Undo the mark`
  unmark_of(number: Int)  | `Undo the mark on batch {number}`
  ask_unmark(number: Int) | `Were batch {number}'s figures right after all?`
  unmark_detail           | `Its tiles will count again, and its buckets may be approved.`
}

Say is translated

pub view MarkButton(material_id: Text, number: Int, is_marked: Bool) {
  // `wanted` is fixed at the press, so another keeper's mark can't turn the answer around.
  fn ask(wanted: Bool) {
    if await dialog.confirm(
      say(if wanted { :ask_mark(number) } else { :ask_unmark(number) }),
      detail: say(if wanted { :mark_detail } else { :unmark_detail }),
      accept: say(if wanted { :mark } else { :unmark }),
    ) {
      await Server.materials.set_mistyped(material_id, number, wanted)
    }
  }

  <button
    class="link mark"
    aria-label={say(if is_marked { :unmark_of(number) } else { :mark_of(number) })}
    on.click={await ask(not is_marked)}
  >
    " {say(if is_marked { :unmark } else { :mark })}"
  </button>
}
