// The first screen has every glaze in the village, under its standing.
import icons { Icon }
import locale
import messages
import text_search
import ../../share/standing { Standing }
import ../../src/register { Listing }
import ./layout { Heading, Shell }
import ./standings { ForToday, Jar, StandingBadge, standing_name }

table Say                            | text: Literal? {
  title                              | `Glaze register`
  summary(approved: Int, total: Int) | `{approved} of {total, plural, one {# glaze} other {# glazes}} would be approved if mixed today.`
  search                             | `Find a glaze`
  empty                              | `No glazes have been entered yet.`
  no_match                           | `No glaze has that name.`
  no_number                          | `No glaze has that name, or a bucket in use with that number.`
  search_by                          | `Name or bucket number`
  bucket(number: Int)                | `Bucket {number}`
  yours                              | `Yours`
  needs_retest                       | `Their approval doesn't cover them as they'd be mixed today. Use only their approved buckets.`
  refused                            | `They failed a test, or the keeper withdrew their approval.`
  approved                           | `They passed a test firing, and still match what was tested.`
  untested                           | `They stay out of the kiln until a test tile has passed.`
}

Say is translated

view RegisterScreen(edit search: Text = "") at "/" in Shell {
  live listings = await Server.register.list()
  live found = matching(@listings, @search)
  live approved = @listings.count(listing => listing.standing is :approved)

  <Heading title={say(:title)} about={say(:summary(@approved, @listings.size))}>
    <input
      class="search"
      type="search"
      aria-label={say(:search)}
      placeholder={say(:search_by)}
      value={edit @search}
    />
  </Heading>
  if not @listings.is_empty() { <ForToday/> }
  if @found.is_empty() {
    <p class="empty">
      {say(
        if @listings.is_empty() {
          :empty
        } else if number_in(@search) is none {
          :no_match
        } else {
          :no_number
        }
      )}
    </p>
  }
  for standing in Standing.all key standing {
    <Shelf standing={standing} listings={@found.filter(listing => listing.standing == standing)}/>
  }
}

fn number_in(search: Str) -> Int? { search.trim().to_int() }

fn matching(listings: [Listing], search: Str) -> List<Listing> {
  number = number_in(search)
  var found = listings.filter(listing => {
    text_search.contains(listing.name, search.trim())
      or listing.buckets.any(it => it.number == number)
  })

  locale.sort_by(edit found, listing => listing.name)
  found
}

table meaning(standing: Standing) -> Text {
  :needs_retest => say(:needs_retest)
  :refused      => say(:refused)
  :approved     => say(:approved)
  :untested     => say(:untested)
}

view Shelf(standing: Standing, listings: List<Listing>) {
  if listings.is_empty() { return }

  <section class="is-{standing.name}">
    <hgroup>
      <h2>"{standing_name(standing)} " <span class="badge standing">"{listings.size}"</span></h2>
      <p>{meaning(standing)}</p>
    </hgroup>
    <ul class="jars">
      for listing in listings { <ListedGlaze listing={listing}/> }
    </ul>
  </section>
}

view ListedGlaze(listing: Listing) {
  <li>
    <Jar standing={listing.standing}/>
    <div>
      if listing.id is some(id) {
        <a class="name covering" href="/glazes/{id}">{listing.name}</a>
      } else {
        <span class="name">{listing.name}</span>
      }
      if listing.is_mine { <small class="aside">{say(:yours)}</small> }
    </div>
    if listing.id is not none { <Icon name={icons.chevron_right} class="muted"/> }
    if not listing.buckets.is_empty() {
      <ul class="listed-buckets">
        for bucket in listing.buckets {
          <li>"{say(:bucket(bucket.number))} " <StandingBadge standing={bucket.standing}/></li>
        }
      </ul>
    }
  </li>
}
