// Importing sales from a spreadsheet: choosing the file, looking at its preview, and confirming.
import browser
import icons { Icon }
import router
import uploads
import widgets/toasts
import ../layout { Layout }
import ../office
import ../parts/import_preview { ImportPreview }
import ../rules/importing
import ../rules/plan
import ../rules/refusal { Refusal }
import ../rules/sheet { Column, Problem, Sheet }

data Chosen { name: Text, sheet: Sheet }

view ImportPage() at "/sales/import" in Layout {
  var chosen: Chosen? = none
  var problem: Problem? = none

  action open(file: File) {
    restart if running

    @problem = none
    @chosen = Chosen { name: Files.name(file), sheet: await read(file) } catch why {
      @problem = why
      return
    }
  }

  <title>"Import sales · Commission Book"</title>
  if @chosen is some(file) {
    <Review name={file.name} sheet={file.sheet} on.cancel={@chosen = none}/>
    return
  }
  <header>
    <hgroup>
      <h1>"Import sales"</h1>
      <p>
        "You'll see what each row would do, and whose pay would change, before anything is saved."
      </p>
    </hgroup>
    <uploads.FileButton
      class="primary"
      accept=".csv,text/csv"
      multiple={false}
      on.files={for file in value { open(file) }}
    >
      <Icon name={icons.upload}/>"Choose a file"
    </uploads.FileButton>
  </header>
  if @problem is some(why) { <p class="alert danger" role="alert">{why.sentence}</p> }
  <Format/>
}

fn read(file: File) -> Sheet fails Problem {
  sheet.read(await Files.read_text(file) else fail Problem {
    sentence: "That file can't be read as UTF-8 text. In Excel, save it as CSV UTF-8.",
  })
}

view Format() {
  <section class="format">
    <h2>"The file"</h2>
    <ul>
      <li>"In Excel, save it as " <strong>"CSV UTF-8"</strong> ", with a row for each sale."</li>
      <li>
        "The first row has the headings, in any order or case: "
        <strong>{Column.all.map(it => it.heading).join(", ")}</strong> ". Others are ignored."
      </li>
      <li>
        "Every row needs an Account. Its case and spaces don't count, but leading zeros do, so keep that column as text."
      </li>
      <li>"Dates are " <code>"2027-02-05"</code> " or " <code>"5/2/2027"</code> ", day first."</li>
      <li>
        "Sold by is " <code>"Brian"</code> ", " <code>"Brian 60%; Chebet 40%"</code> ", or "
        <code>"Brian; Chebet"</code> " for equal shares. Agents and kits have to be in the book."
      </li>
    </ul>
  </section>
  <section class="format">
    <h2>"What a row does"</h2>
    <ul>
      <li>"An unknown account is a new sale, which needs Customer, Kit, Sold by and Sold on."</li>
      <li>
        "If a sale without a number has the same customer, kit and sale date, it's given that account instead."
      </li>
      <li>
        "A known sale is given whatever it lacks. Blank cells erase nothing, and a row that contradicts the book corrects it only if you tick it."
      </li>
      <li>
        "To number your old sales, use Download in Sales, fill in Account, and import that file. Leave the ' marks in it, which stop Excel from changing numbers and dates."
      </li>
    </ul>
  </section>
}

// The preview keeps the book that it was made from, so that what's saved is what the office agreed
// to.
view Review(name: Str, sheet: Sheet, on.cancel) {
  var book = office.book
  var today = office.today
  var ticks = Set<Int>()
  var refusal: Refusal? = none

  live drafts = @book.drafts(@today)
  live steps = plan.steps(sheet.rows, @book.register, @today)
  live preview = importing.preview_from(@book, @drafts, name, @steps, @ticks, @today)
  live saved_count = plan.saves(@steps, @ticks).size

  fn confirm() {
    (ticked, shown, count) = (copy @ticks, copy @preview, @saved_count)
    await office.change(
      :checked_by_rule,
      latest => importing.confirm(edit latest, name, sheet.rows, ticked, shown, office.today),
    ) catch reason {
      @refusal = reason
      if reason == :preview_outdated {
        (@book, @today) = (office.book, office.today)
        @ticks = importing.ticks_kept(@ticks, shown.outcomes, @steps.map(step => step.outcome))
      }

      return
    }

    toasts.show("Imported {count.with_noun("row", "rows")}.", kind: :success)
    router.push("/sales")
  }

  <header>
    <hgroup>
      <h1>"Check this import"</h1>
      <p>
        "{name} has {sheet.rows.size.with_noun("row", "rows")}. "
        if @saved_count == 0 {
          "As it stands, it would change nothing."
        } else {
          "Confirming saves {@saved_count.with_commas()} of them."
        }
      </p>
    </hgroup>
    <div class="row">
      <button on.click={on.cancel()}>"Cancel"</button>
      <button class="primary" disabled={@saved_count == 0} on.click={await confirm()}>
        "Confirm import"
      </button>
    </div>
  </header>
  if @refusal is some(reason) {
    <p class="alert danger" role="alert">{reason.sentence()}</p>
  }
  if not sheet.ignored.is_empty() {
    <p class="ignored muted">"Ignored columns: {sheet.ignored.join(", ")}."</p>
  }
  <ImportPreview preview={@preview} ticks={edit @ticks}/>
}
