// The two links that a team hands out.
import browser { window }
import icons { Icon }
import widgets/dialog
import widgets/toasts
import ../../src/boards
import ../../src/invitations
import ./signal

pub view InvitationLink(id: Str) {
  live code = Server.invitations.link_code(id)

  <LinkCard
    name="Invitation link"
    path={@code.map(code => "/join/{code}")}
    may_replace={true}
    on.replace={
      await signal.check()
      await Server.invitations.replace_link(id)
    }
  >
    "For runners and crew. Anyone who has it can join the team, take any free name and report handoffs. "
    "Replace it once everyone has joined."
  </LinkCard>
}

pub view FamilyLink(id: Str, may_replace: Bool) {
  live code = Server.boards.family_code(id)

  <LinkCard
    name="Family link"
    path={@code.map(code => "/follow/{code}")}
    may_replace={may_replace}
    on.replace={
      await signal.check()
      await Server.boards.replace_family_link(id)
    }
  >
    "Anyone who has it can follow the board, with no account. It shows who will be where, and when."
  </LinkCard>
}

view LinkCard(name: Str, path: Text?, may_replace: Bool, on.replace, children: view()) {
  var origin = ""
  live address = path.map(it => "{@origin}{it}") else ""
  live noun = name.lower_ascii()

  task read_origin { @origin = window.location.origin }

  fn copy_link() {
    is_copied = await Clipboard.write(@address)
    toasts.show(if is_copied { "Link copied" } else { "Select the link and copy it by hand." })
  }

  fn replace_link() {
    if await dialog.confirm(
      "Replace the {@noun}?",
      "The old one will stop working.",
      accept: "Replace it",
    ) {
      await on.replace()
    }
  }

  <div class="card stack">
    <h2>{name}</h2>
    <p class="muted">children()</p>
    <input aria-label={name} readonly value={@address}/>
    <div class="row">
      <button aria-label="Copy the {@noun}" disabled={path is none} on.click={await copy_link()}>
        <Icon name={icons.link}/>"Copy"
      </button>
      if may_replace {
        <button class="ghost" aria-label="Replace the {@noun}" on.click={await replace_link()}>
          "Replace"
        </button>
      }
    </div>
  </div>
}
