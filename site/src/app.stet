import widgets/dialog
import widgets/tooltips
import ./address
import ./board { Board }
import ./counter { Counter }
import ./ending { Reckoning }
import ./finishing
import ./game { Game }
import ./help { HelpButton, HelpDialog }
import ./notices { Notices }
import ./pages { Pages }
import ./play
import ./rooms { Rooms }
import ./saves
import ./shelf { Shelf }
import ./summing { SumDialog }
import ./villages { VillageButton, VillageDialog }
import ./why { WhyDialog }
import ./wording { pence_phrase }

// A web is handed in only if it's all proved or the player has agreed to risk it, and a game is
// rubbed out or handed over to the notebook only if they've agreed to that.
claim before play.hand_in() {
  Game.is_all_proved returned true or dialog.confirm returned true
}

claim before play.start_over() { dialog.confirm returned true }
claim before play.hand_over() { dialog.confirm returned true }

// There's no way round those three. `replay` can't be one, since it only gets the moves that are
// saved.
claim never uses Game.hand_in except [play.hand_in, saves.replay]
claim never uses Game.hand_over except [play.hand_over, saves.replay]
claim never uses Game.new except [saves.replay]
claim never uses saves.replay except [play.saved_game]

// A sum is written only by “Write it down” or “No more for…”, or when it's read from a save.
claim never uses Game.write_down except [play.write_down, finishing.finish_off, saves.replay]
claim never uses finishing.finish_off except [play.finish_off]

// And the saved moves change only by play, by starting over, or by what's read from the browser.
claim never uses saves.Saves.keep except [play.advance]
claim never uses saves.Saves.start_over except [play.start_over]
claim never uses Storage.set except [Shelf.write, Shelf.set_latest, Shelf.bring_in]

task follow_address {
  restart on address.code()

  play.enter(address.named_puzzle())
  address.correct(play.puzzle)
}

view Page() {
  <div class="light page" on.keydown={help.press(event)}>
    <header class="masthead">
      <h1>"Sticks Across the Room"</h1>
      <VillageButton/>
      <p class="purse">
        <span><b>{pence_phrase(play.game.pence())}</b> " spent"</span>
        <span data-tip="Spend no more than she does to earn three stars.">
          "The innkeeper needs {play.par}"
        </span>
      </p>
      <HelpButton/>
    </header>
    <main class="table">
      <section class="panel stage" aria-label="The inn">
        <Rooms/>
        <Counter/>
      </section>
      <Board key={play.puzzle.code()}/>
      <Pages/>
    </main>
    <SumDialog/>
    <WhyDialog/>
    <Reckoning/>
    <VillageDialog/>
    <HelpDialog/>
    <Notices/>
    <dialog.ConfirmDialog/>
    <tooltips.Tooltips/>
  </div>
}
