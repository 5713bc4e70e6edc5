// Where an owner sees what a quote would do to their money, and answers it. This has the page's
// only Approve button.
import widgets/toasts
import ../../share/direction { isolated }
import ../../share/fee { fee_on }
import ../../share/money { Usd, dollars }
import ../../share/refusals
import ../../share/totals { Totals }
import ../../src/book { Proposal }
import ../../src/houses { Standing, Terms }
import ../../src/repairs { ListedRepair, Preview }
import ./decisions { deciding_on }
import ./forms { FormButtons, FormDialog }
import ./layout { Field }
import ./money_bar { MoneyBar }
import ./standing_card { RentDue }
import ./wording { month_name, only }

pub view ReviewButton(house: Standing, listed: ListedRepair) {
  var is_open = false
  live proposal = listed.repair.proposal

  if house.may_draw and listed.preview is some(preview) {
    <button class="small" aria-label="Review {@proposal.title}" on.click={@is_open = true}>
      "Review quote"
    </button>
    if @is_open {
      <Review house={house} proposal={@proposal} preview={preview} on.close={@is_open = false}/>
    }
  }
}

view Review(house: Standing, proposal: Proposal, preview: Preview, on.close) {
  live decision = deciding_on(preview, refusals.figures_have_changed, changes: house.figure_changes)
  var is_declining = false

  fn approve() {
    await Server.repairs.approve(house.id, @decision.seen())
    toasts.show("Approved. {dollars(proposal.quote)} is held until the bill comes.", kind: :success)
  }

  <FormDialog
    title={isolated(proposal.title)}
    about="{isolated(proposal.contractor)} quotes {dollars(proposal.quote)} for {isolated(house.terms.address)}."
    starts_at_title={true}
    on.close={on.close()}
  >
    <div class="stack review">
      if not proposal.description.is_blank() {
        <p class="as-typed">{isolated(proposal.description)}</p>
      }
      <div class="columns">
        <Outlook
          title="As things stand"
          house={house}
          sent={preview.sent_this_month}
          totals={preview.current}
        />
        <Outlook
          title="If you approve"
          house={house}
          sent={preview.sent_this_month}
          totals={preview.if_approved}
          class="if-approved"
        />
      </div>
      <Effects house={house} preview={preview}/>
      if @is_declining {
        <form on.submit={await Server.repairs.decline(house.id, preview.number, form)}>
          <Field label="Tell your manager why (optional)" name="note" autocomplete="off" autofocus/>
          <FormButtons submit="Decline repair" on.close={@is_declining = false}/>
        </form>
      } else {
        <div class="row">
          <button class="ghost" on.click={on.close()}>"Not now"</button>
          <button class="end" on.click={@is_declining = true}>"Decline"</button>
          <button class="primary" on.click={await approve()}>"Approve"</button>
        </div>
      }
    </div>
  </FormDialog>
}

view Outlook(title: Str, house: Standing, sent: Usd, totals: Totals, ...div) {
  <div class="card outlook" ...>
    <h3>{title}</h3>
    <div class="headline">
      <p>"{month_name(house.today)}'s payout"</p>
      <strong class.nothing={sent + totals.sendable() == 0}>
        {dollars(sent + totals.sendable())}
      </strong>
      if sent > 0 {
        <p><small>"including {dollars(sent)} already sent"</small></p>
      }
    </div>
    <MoneyBar totals={totals}/>
  </div>
}

view Effects(house: Standing, preview: Preview) {
  live approved = preview.if_approved
  live cut = preview.current.sendable() - @approved.sendable()

  <p class="alert verdict" class.danger={@approved.shortfall() > 0}>
    if @cut > 0 {
      "Approving takes {dollars(@cut)} off {month_name(house.today)}'s payout"
    } else {
      "There's no payout left for this to come out of"
    }
    if @approved.shortfall() == 0 {
      ", and leaves no shortfall."
    } else {
      ", and the house would be {dollars(@approved.shortfall())} short. "
      {how_to_cover(@approved.shortfall(), house.terms)}
    }
  </p>
  if @approved.requested > @approved.sendable() {
    <p class="alert warning puts-on-hold">
      "You've requested {dollars(@approved.requested)}, but {only(@approved.sendable())} could be sent. A payout that doesn't fit would be put on hold."
    </p>
  }
  <RentDue house={house} totals={@approved} opening="With it and this repair"/>
}

fn how_to_cover(shortfall: Usd, terms: Terms) -> Text {
  if terms.monthly_rent <= 0 {
    return "It's vacant, so you'd need to send your manager a top-up."
  }

  after_fee = terms.monthly_rent - fee_on(terms.monthly_rent, terms.fee_rate)
  months = shortfall.units.ceil_div(after_fee.units)
  period: Text = if months == 1 { "A month's" } else { "{months} months'" }
  "{period} rent would cover that, or you can send your manager a top-up."
}
