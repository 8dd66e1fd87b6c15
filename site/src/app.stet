// The Town in the Puddle: one town to build, for the people above the water and the people below.
import widgets/dialog
import widgets/toasts
import widgets/tooltips
import ./chooser { Banner, Chooser }
import ./controls { Controls }
import ./game
import ./help { Help }
import ./keyboard
import ./ledger { Ledger }
import ./maker { MakeButton, MakerIntro, PuzzleTray }
import ./making
import ./receiving
import ./sharing { UncopiedLink }
import ./shelf
import ./stage { Stage }
import ./tray { Tray }

// The harbor's town is only replaced after a yes, or once it's known that there's none to lose.
claim before game.replace_harbor(_) {
  dialog.confirm returned true or game.may_have_harbor_town returned false
}

claim never uses game.rebuild except [game.replace_harbor, game.clear]

// Nor is a friend's puzzle forgotten without a yes.
claim before game.forget(_) { dialog.confirm returned true }

// Only what's held back is ever stored, so no tab writes more of the save than it has to.
claim never uses shelf.store except [shelf.store_held_back]

task open_link { await receiving.follow_link() }

view Page() {
  <main class="game dark" on.keydown={keyboard.press_anywhere(event)}>
    <Intro/>
    <div class="stage"><Stage/><Controls/><Banner/></div>
    if making.draft is some(draft) { <PuzzleTray draft={draft}/> } else { <Tray/> }
    <Ledger/>
    <UncopiedLink/>
    <dialog.ConfirmDialog/>
    <toasts.ToastList/>
    <tooltips.Tooltips/>
  </main>
}

view Intro() {
  <header class="intro">
    <h1>"The Town in the Puddle"</h1>
    <div class="row"><Chooser/><Help/></div>
    if making.is_open { <MakerIntro/> } else { <LevelIntro/> }
  </header>
}

view LevelIntro() {
  <h2 id="level">
    if game.level.kind is :numbered(number) { "{number}. " }
    <bdi>{game.level.title}</bdi>
  </h2>
  <p>{game.level.brief}</p>
  if game.level.kind is :harbor { <MakeButton/> }
}
