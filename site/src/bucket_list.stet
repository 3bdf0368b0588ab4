// A glaze's buckets, newest first, for its potter or the keeper.
import locale
import messages
import ../../share/material { Material }
import ../../share/mix { BatchKey, makeup_of }
import ../../src/buckets { BucketSheet }
import ../../src/glazes { Sheet }
import ./bucket_form { RecordBucketButton }
import ./load_numbers { in_loads }
import ./makeup { Figures }
import ./portions { MarkedBatches, Portions }
import ./standings { StandingBadge }

table Say                    | text: Literal? {
  title                      | `Buckets`
  about                      | `Each has its own standing, which a new batch or a change to the recipe doesn't affect.`
  none_yet                   | `No bucket of this glaze has been recorded yet.`
  numbered(number: Int)      | `Bucket {number}`
  empty                      | `Empty`
  passed(number: Int)        | `Approved by tile {number}.`
  failed(number: Int)        | `Refused by tile {number}.`
  has_run(number: Int)       | `Its makeup is exactly that of tile {number}, which failed or had its approval withdrawn.`
  marked_bucket              | `A tile like it passed, but the bucket's own figures are wrong. Record it again with the right batch.`
  no_tile                    | `No tile that still counts has its materials and is within the tolerance of it.`
  mark_empty                 | `Mark it empty`
  mark_empty_of(number: Int) | `Mark bucket {number} empty`
  not_empty                  | `It isn't empty`
  not_empty_of(number: Int)  | `Bucket {number} isn't empty`
}

Say is translated

pub view BucketList(sheet: Sheet, recorded: List<BucketSheet>, stock: List<Material>) {
  <section>
    <header>
      <hgroup><h2>{say(:title)}</h2><p>{say(:about)}</p></hgroup>
      if sheet.is_mine { <RecordBucketButton sheet={sheet} stock={stock}/> }
    </header>
    if recorded.is_empty() { <p class="muted">{say(:none_yet)}</p> }
    <ol class="buckets">
      for bucket in recorded {
        <BucketCard bucket={bucket} marks={sheet.marks} stock={stock} is_mine={sheet.is_mine}/>
      }
    </ol>
  </section>
}

view BucketCard(bucket: BucketSheet, marks: List<BatchKey>, stock: List<Material>, is_mine: Bool) {
  <li class="stack is-{bucket.standing.name}" class.emptied={bucket.is_empty}>
    <div class="row">
      <h3>{say(:numbered(bucket.number))}</h3>
      <StandingBadge standing={bucket.standing}/>
      if bucket.is_empty { <span class="badge">{say(:empty)}</span> }
      <small class="muted end">{locale.date(bucket.contents.recorded_on)}</small>
    </div>
    <p class="basis">{say(explanation(bucket))}</p>
    <MarkedBatches of={bucket.contents.mix} marks={marks} stock={stock}/>
    <div class="portions"><Portions of={bucket.contents.mix} stock={stock}/></div>
    <Figures of={makeup_of(bucket.contents.mix)} unit="%"/>
    if not bucket.loads.is_empty() {
      <p class="in-loads">{in_loads(bucket.loads)}</p>
    }
    if is_mine {
      <EmptyButton number={bucket.number} is_empty={bucket.is_empty}/>
    }
  </li>
}

fn explanation(bucket: BucketSheet) -> Say {
  match bucket.basis {
    :passed(number) => :passed(number)
    :failed(number) => :failed(number)
    :has_run(number) => :has_run(number)
    :marked_bucket => :marked_bucket
    :no_tile => :no_tile
  }
}

view EmptyButton(number: Int, is_empty: Bool) {
  <button
    class="small"
    aria-label={say(if is_empty { :not_empty_of(number) } else { :mark_empty_of(number) })}
    on.click={await Server.buckets.set_empty(number, not is_empty)}
  >
    {say(if is_empty { :not_empty } else { :mark_empty })}
  </button>
}
