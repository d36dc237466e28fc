// On open ground, this takes the verdict's place.
import browser
import icons { Icon }
import widgets/dialog
import ../puzzles/gift { code_of, gift_of }
import ../state/game
import ./verdict { VerdictBox }

pub view Sharing() {
  var link: Text? = none
  live can_share = gift_of(game.site, game.layout) is not none

  <VerdictBox>
    <p>
      <strong>"Make it a puzzle."</strong>
      <small>
        if @can_share {
          "A link will carry this calendar to a friend."
        } else {
          "First, build a wall that shades a morning."
        }
      </small>
    </p>
    <button class="primary" disabled={not @can_share} on.click={@link = link_to_puzzle()}>
      <Icon name={icons.send}/>"Share"
    </button>
  </VerdictBox>
  if @link is some(link) { <LinkDialog link={link} on.close={@link = none}/> }
}

view LinkDialog(link: Str, on.close) {
  var notice = ""

  action copy_link() {
    skip if running

    @notice = if await Clipboard.write(link) {
      "Copied."
    } else {
      "This browser wouldn't copy it, so select it and copy it yourself."
    }
  }

  <dialog.Dialog aria-label="Share your passage" on.close={on.close()}>
    <h2>"Share your passage"</h2>
    <p>
      "Whoever opens this link gets your mound and its calendar, without your walls. They earn a star by using no more stone than you did."
    </p>
    <label>"Link" <input readonly value={link}/></label>
    <p role="status">{@notice}</p>
    <footer>
      <button on.click={on.close()}>"Close"</button>
      <button class="primary" autofocus on.click={copy_link()}>"Copy the link"</button>
    </footer>
  </dialog.Dialog>
}

fn link_to_puzzle() -> Text {
  page = window.location
  "{page.origin}{page.pathname}?walls={code_of(game.site, game.layout.walls)}"
}
