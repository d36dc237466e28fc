import icons { Icon }
import widgets/shortcuts
import widgets/tabs
import widgets/toasts
import widgets/tooltips
import ./state/arrival
import ./state/commands
import ./state/game
import ./state/other_tabs
import ./state/place
import ./state/progress
import ./state/stillness
import ./views/almanac { Almanac }
import ./views/help { Help }
import ./views/mounds { MoundTabs }
import ./views/plan { Plan }
import ./views/shaping { ShapingBar }
import ./views/toolbar { Toolbar }

// Nothing can save a score without going through the rules in puzzles/scores.stet.
claim never uses Storage.set except [
  progress.remember,
  place.remember_link,
  place.remember_open,
  place.remember_again,
  place.mark_tab,
]

view Page() {
  var listener = shortcuts.Listener()

  <div
    class="page dark"
    class.with-bar={stillness.frozen?.can_scroll == true}
    class.without-bar={stillness.frozen?.can_scroll == false}
    style.min-height="{stillness.frozen?.height else 0.0}px"
    on.keydown={
      if @listener.press(event, commands.possible) is some(command) { commands.run(command) }
    }
  >
    <header>
      <h1>"A Passage for Midwinter"</h1>
      <MoundTabs/>
      <button
        class="ghost icon"
        aria-label="How to play"
        data-tip="How to play"
        on.click={commands.run(:help)}
      >
        <Icon name={icons.circle_question_mark}/>
      </button>
    </header>
    <main>
      <tabs.Panel id="mounds" class="mound">
        <hgroup class="story"><h2>{game.puzzle.title}</h2><p>{game.puzzle.story}</p></hgroup>
        <div class="site" class.free={game.puzzle.kind == :free}>
          <Plan/>
          <div class="bars">
            if game.puzzle.kind == :free { <ShapingBar/> }
            <Toolbar/>
          </div>
        </div>
        <Almanac/>
      </tabs.Panel>
    </main>
    if commands.shows_help { <Help on.close={commands.close_help()}/> }
    <toasts.ToastList/>
    <tooltips.Tooltips/>
  </div>
}
