// The buttons at the top of a sale's page, and the forms that they open.
import icons { Icon }
import router
import widgets/dialog
import widgets/menus { Menu, MenuItem }
import ../office
import ../rules/sale { Sale, SaleId }
import ./sale_events { InstallForm, ReturnForm }
import ./sale_form { SaleForm }
import ./visit_form { VisitForm }

type Form = correction | installation | visit | cancellation

pub view SaleActions(id: SaleId, sale: Sale) {
  var open: Form? = none

  <div class="row screen-only">
    if sale.returned is none {
      if sale.installed_on is none {
        <button class="primary" on.click={@open = :installation}>"Record installation"</button>
      } else {
        <button on.click={@open = :visit}>"Log a visit"</button>
      }
      <button on.click={@open = :cancellation}>"Record cancellation"</button>
    } else {
      <button on.click={undo_return(id, sale)}>"Undo cancellation"</button>
    }
    <button on.click={@open = :correction}>"Correct"</button>
    <Menu aria-label="More" class="icon">
      view label() { <Icon name={icons.ellipsis}/> }
      <MenuItem on.click={remove(id, sale)}>"Remove this sale"</MenuItem>
    </Menu>
  </div>
  match @open {
    some(:correction) => <SaleForm id={id} sale={copy sale} on.close={@open = none}/>
    some(:installation) => <InstallForm id={id} sale={sale} on.close={@open = none}/>
    some(:visit) => <VisitForm id={id} customer={sale.customer} on.close={@open = none}/>
    some(:cancellation) => <ReturnForm id={id} sale={sale} on.close={@open = none}/>
    none => {}
  }
}

action undo_return(id: SaleId, shown: Sale) {
  skip if running

  detail = "The sale will count again. Any commission that was taken back is given back, and bonuses are worked out again with it."
  if await dialog.confirm("Undo this cancellation?", detail, accept: "Undo it") {
    _ = await office.attempt(:question(:sale(id, shown)), book => book.register.forget_return(id))
  }
}

action remove(id: SaleId, shown: Sale) {
  skip if running

  detail = "This is for a sale that was entered by mistake. Bonuses are worked out again without it, and anything paid for it comes off the next statements. If the customer gave the kit back, record a cancellation instead."
  if not await dialog.confirm("Remove this sale?", detail, accept: "Remove", is_destructive: true) {
    return
  }

  if await office.attempt(:question(:sale(id, shown)), book => book.register.remove_sale(id)) {
    router.replace("/sales")
  }
}
