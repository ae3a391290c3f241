// Where a contract is pasted in.
import calls
import router
import ../../share/clauses { Reading }
import ../../src/contracts
import ../../src/drafts
import ./layout { Field, Shell }

view NewContractScreen() at "/new" in Shell {
  var text = ""

  <title>"Check a contract"</title>
  <hgroup>
    <h1>"Check a contract"</h1>
    <p>"Clauses with an approved wording pass at once. The rest go straight to the lawyers."</p>
  </hgroup>
  <form
    key={1}
    on.submit={
      id = await Server.contracts.add(form)
      router.push("/contracts/{id}")
    }
  >
    <div class="columns">
      <Field label="Customer" name="customer" required autocomplete="off" autofocus/>
      <Field label="Contract title" name="title" placeholder="Master services agreement" required/>
    </div>
    <DraftFields text={edit @text} before={Reading {}}/>
    <footer>
      <button type="button" on.click={router.push("/")}>"Cancel"</button>
      <button class="primary">"Check it"</button>
    </footer>
  </form>
}

view ReviseScreen(id: Text) at "/contracts/{id}/revise" in Shell {
  live contract = await Server.contracts.get(id)
  live latest = @contract.draft_number
  live replacing = calls.deciding_on(@latest)
  live before = Server.drafts.reading_of(id, @latest)
  var text = ""

  <title>"Revise the contract with {@contract.name.customer}"</title>
  <header>
    <hgroup>
      <h1>"Draft {@latest + 1} for {@contract.name.customer}"</h1>
      <p>
        "A clause that has only moved keeps its decision. One whose words have changed is checked afresh."
      </p>
    </hgroup>
    <button
      disabled={not @text.is_blank()}
      on.click={@text = await Server.drafts.text_of(id, @latest)}
    >
      "Start from draft {@latest}"
    </button>
  </header>
  <form
    key={id}
    on.submit={
      await Server.drafts.add(id, @replacing.seen, form)
      router.push("/contracts/{id}")
    }
  >
    <DraftFields text={edit @text} before={@before else Reading {}}/>
    <footer>
      <button type="button" on.click={router.push("/contracts/{id}")}>"Cancel"</button>
      <button class="primary">"Check it"</button>
    </footer>
  </form>
}

view DraftFields(edit text: Text, before: Reading) {
  <div class="paste">
    <div>
      <label>
        "The customer's wording"
        <textarea
          class="wording"
          name="text"
          value={edit @text}
          placeholder="Paste the whole contract, with a blank line between clauses."
          required
        ></textarea>
      </label>
    </div>
    <SplitPreview text={@text} before={before}/>
  </div>
  <div>
    <label>
      "Note for the lawyers"
      <textarea
        name="note"
        placeholder="Optional. The size of the deal, a deadline, or anything that's been agreed."
      ></textarea>
    </label>
  </div>
}

// Text that's copied from a PDF often loses its blank lines, which is best found before it's sent.
view SplitPreview(text: Str, before: Reading) {
  live found = clauses.split_revision(text, before)

  <div class="preview">
    <p class="caption" role="status">{@found.size.with_noun("clause", "clauses")}</p>
    if @found.size == 1 and text.trim().lines().size > 3 {
      <p class="alert warning">
        "This is all one clause. Put a blank line between each and the next."
      </p>
    }
    <ol>
      if @found.is_empty() { <li class="muted">"Each clause will be listed here."</li> }
      for i, clause in @found key i {
        <li><strong>"{clause.label} "</strong> {clause.words.first_bytes(120)}</li>
      }
    </ol>
  </div>
}
