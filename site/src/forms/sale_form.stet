// The form that records a sale, or corrects one.
import editing { Draft }
import router
import text_search
import widgets/combobox { MultiSelect, Option }
import widgets/toasts
import ../office
import ../outdated { Record }
import ../parts/form_dialog { FormDialog }
import ../rules/dates { Day }
import ../rules/money { ksh }
import ../rules/refusal { Refusal }
import ../rules/register { SaleDetails }
import ../rules/roster { AgentId }
import ../rules/sale { Kit, Sale, SaleId, Share, equal_percents }

type Part = Int where 1 <= it <= 100, "Enter a share from 1 to 100."
data Seller { key agent: Int, percent: Part? }

// The button that opens a blank form.
pub view RecordSale() {
  var is_open = false

  live is_possible = not office.register.kits.is_empty() and not office.roster.agents.is_empty()

  fn open() {
    if @is_possible {
      @is_open = true
    } else {
      toasts.show("Add a kit and an agent first.", kind: :warning)
    }
  }

  <button class="primary" on.click={open()}>"Record a sale"</button>
  if @is_open {
    <SaleForm id={none} sale={none} on.close={@is_open = false}/>
  }
}

// A sale that's being corrected can keep the terms that it was sold on, so its own kit comes first.
fn kits_to_offer(sale: Sale?, kits: [Kit]) -> List<Kit> {
  own = sale?.kit else return copy kits
  [own] + kits.filter(kit => kit != own)
}

fn shares_of(sellers: [Seller]) -> List<Share>? {
  var shares = List<Share>()
  for seller in sellers {
    shares.push(Share { agent: AgentId(seller.agent), percent: try seller.percent })
  }

  shares
}

fn record_of(id: SaleId?, sale: Sale?) -> Record? { Record.sale(try id, try sale) }

pub view SaleForm(id: SaleId?, sale: Sale?, on.close) {
  var opened_with = record_of(id, sale)
  var account = sale?.account else ""
  var customer = sale?.customer else ""
  var phone = sale?.phone else ""
  var place = sale?.place else ""
  var kits = kits_to_offer(sale, office.register.kits)
  var kit_at = 0
  var sellers =
    (sale?.shares else []).map(it => Seller { agent: Int(it.agent), percent: Part.of(it.percent) })
  var search = ""
  var sold_on: Day? = sale?.sold_on else Day.of(office.today)

  // A blank is accepted here, and a plain var's field is blanked if it doesn't read when the form
  // is drawn again. A draft keeps what was typed.
  var installed_on = Draft.of(sale?.installed_on)
  var refusal: Refusal? = none

  fn save() {
    if not @search.is_blank() { fail Refusal.not_picked(@search.trim()) }
    shares = shares_of(@sellers) else fail Refusal.bad_shares
    sold = @sold_on else fail Refusal.no_day

    // The browser stops a date that's impossible or half typed, but not one in a far-off year.
    installed = @installed_on.value()
    if installed is none and @installed_on.text() != "" { fail Refusal.bad_installation_year }
    details = SaleDetails {
      account: @account,
      customer: @customer,
      phone: @phone,
      place: @place,
      kit: @kits[@kit_at],
      shares,
      sold_on: sold,
      installed_on: installed,
    }

    saved = await office.change(
      :form(@opened_with),
      book => book.register.save_sale(id, details, office.today),
    )
    on.close()
    if id is none { router.push("/sales/{Int(saved)}") }
  }

  <FormDialog
    title={if id is none { "Record a sale" } else { "Correct this sale" }}
    accept="Save sale"
    refusal={@refusal}
    on.submit={await save() catch reason { @refusal = reason }}
    on.close={on.close()}
  >
    <div class="pair">
      <label>"Customer" <input value={edit @customer} autocomplete="off" autofocus/></label>
      <label>"Account number" <input value={edit @account} autocomplete="off"/></label>
    </div>
    <div class="pair">
      <label>"Village or town" <input value={edit @place}/></label>
      <label>"Phone" <input type="tel" value={edit @phone} autocomplete="off"/></label>
    </div>
    <label>
      "Kit"
      <select value={edit @kit_at}>
        for at, kit in @kits key at {
          <option value="{at}">
            "{kit.name}: {ksh(kit.at_installation)}, then {ksh(kit.at_stay)}"
          </option>
        }
      </select>
    </label>
    <SellerFields sellers={edit @sellers} search={edit @search} kit={@kits[@kit_at]}/>
    <div class="pair">
      <label>"Sold on" <input type="date" value={edit @sold_on}/></label>
      <label>
        "Installed on, if it has been"
        <input type="date" value={edit @installed_on}/>
      </label>
    </div>
  </FormDialog>
}

fn option_for(agent: Int) -> Option {
  Option { value: "{agent}", label: office.roster.agent_name(AgentId(agent)) }
}

// `search` is the text that's typed beside the sellers, until it's picked or cleared.
view SellerFields(edit sellers: List<Seller>, edit search: Text, kit: Kit) {
  live options = office.roster.agents.keys()
    .map(id => option_for(Int(id)))
    .filter(it => text_search.contains(it.label, @search))
  live total = @sellers.sum(seller => seller.percent else 0)

  // Whenever the sellers change, their shares start out equal again.
  fn choose(chosen: [Option]) {
    agents = chosen.filter_map(option => option.value.to_int())
    percents = equal_percents(agents.size)
    @sellers = List.filled_by(agents.size, at => Seller {
      agent: agents[at],
      percent: Part.of(percents[at]),
    })
  }

  <div class="field">
    <label for="sellers">"Sold by"</label>
    <MultiSelect
      id="sellers"
      placeholder="Add an agent"
      no_options="No agent has that name."
      chosen={@sellers.map(seller => option_for(seller.agent))}
      options={@options}
      on.search={@search = value}
      on.change={choose(value)}
    />
  </div>
  if @sellers.size > 1 {
    amounts = commission_split(@sellers, kit)
    <div class="shares">
      for at, seller in @sellers {
        name = option_for(seller.agent).label
        <span>{name}</span>
        <span class="input">
          <input aria-label="{name}'s share" inputmode="numeric" value={edit @sellers[at].percent}/>
          <span>"%"</span>
        </span>
        <output>
          if amounts.get(at) is some(amount) { "{ksh(amount)}" }
        </output>
      }
      if @total != 100 {
        <small class="negative">"The shares come to {@total}%."</small>
      }
    </div>
  }
}

// What each seller gets from both stages together, once the shares add up.
fn commission_split(sellers: [Seller], kit: Kit) -> List<Int> {
  percents = sellers.map(seller => money.Percent(seller.percent else 0))
  if percents.sum() != 100 { return [] }
  (first, second) = (money.split(kit.at_installation, percents), money.split(kit.at_stay, percents))
  List.filled_by(percents.size, at => first[at] + second[at])
}
