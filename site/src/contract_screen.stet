// One contract's review.
import icons { Icon }
import widgets/relative_time { RelativeTime }
import widgets/tabs
import ../../src/cards { Card }
import ../../src/contracts { Reviewed }
import ./blockers { Blockers }
import ./decisions { Decision, Shown }
import ./history { Changes, History }
import ./layout { Shell }
import ./point_card { PointCard }
import ./rename { RenameButton }
import ./stages { DropButton, DroppedNotice, SignedNotice }

table Part | label: Str {
  review   | "For review"
  whole    | "Whole contract"
  changes  | "Changes"
  history  | "History"
}

view ContractScreen(id: Text, edit part: Part = :review) at "/contracts/{id}" in Shell {
  live contract = await Server.contracts.get(id)

  // A new draft waits to be asked for, so that no words change under someone who is deciding.
  var opened_draft = @contract.draft_number

  <title>"{@contract.name.customer}: {@contract.name.title}"</title>
  if @opened_draft == @contract.draft_number {
    <ContractHeader contract={@contract}/>
    <Review contract={@contract} part={edit @part}/>
  } else {
    <h1>{@contract.name.customer}</h1>
    <div class="empty" role="status">
      <p>"{@contract.pasted_by} pasted in a new draft while you were reading."</p>
      <button class="primary" on.click={@opened_draft = @contract.draft_number}>
        "Open draft {@contract.draft_number}"
      </button>
    </div>
  }
}

view Review(contract: Reviewed, edit part: Part) {
  live parts = Part.all.filter(it => it is not :changes or contract.draft_number > 1)

  fn go_to(card: Card) {
    if @part is not :whole { @part = :review }
    Window.focus("point-{card.anchor}")
  }

  <div class="review">
    <div class="summary">
      match contract.stage {
        :open => <Blockers contract={contract} on.pick={go_to(value)}/>
        :signed(byline) => <SignedNotice contract={contract} byline={byline}/>
        :dropped(byline) => <DroppedNotice contract={contract} byline={byline}/>
      }
    </div>
    <div class="stack">
      <tabs.Tabs
        id="parts"
        aria-label="Parts of the review"
        items={@parts}
        selected={@part}
        on.select={@part = value}
      >
        view label(item) { {item.label} }
      </tabs.Tabs>
      <tabs.Panel id="parts" class="stack">
        match @part {
          :review | :whole => <Cards contract={contract} shows_standard={@part is :whole}/>
          :changes => <Changes id={contract.id} latest={contract.draft_number}/>
          :history => <History id={contract.id}/>
        }
      </tabs.Panel>
    </div>
  </div>
}

view ContractHeader(contract: Reviewed) {
  <header>
    <hgroup>
      <h1>{contract.name.customer}</h1>
      <p>
        "{contract.name.title} · {contract.owner} · Draft {contract.draft_number}, pasted "
        <RelativeTime at={contract.pasted_at} is_past={true}/>
      </p>
    </hgroup>
    if contract.stage is :open {
      if contract.may_rename { <RenameButton contract={contract}/> }
      <DropButton contract={contract}/>
      <a class="button" href="/contracts/{contract.id}/revise">
        <Icon name={icons.clipboard_paste}/>"Paste a revised draft"
      </a>
    }
  </header>
}

view Cards(contract: Reviewed, shows_standard: Bool) {
  live shown = contract.cards.filter(card => shows_standard or card.standing is not :standard)

  if not contract.note.is_blank() {
    <p class="cover-note note"><strong>"{contract.pasted_by}: "</strong> {contract.note}</p>
  }
  if @shown.is_empty() {
    <p class="empty">"Every clause has an approved wording, and nothing mandatory is missing."</p>
  }
  for card in @shown {
    <PointCard card={card}>
      if card.standing is not :standard {
        <Decision
          card={card}
          shown={Shown { contract_id: contract.id, draft_number: contract.draft_number }}
          may_decide={contract.may_decide}
        />
      }
    </PointCard>
  }
}
