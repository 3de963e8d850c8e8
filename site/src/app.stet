import widgets/tooltips
import ./board { Board }
import ./counter { Counter }
import ./pages { Pages }
import ./rooms { Rooms }
import ./why { WhyDialog }

view Page() {
  <div class="light page">
    <header class="masthead"><h1>"Sticks Across the Room"</h1></header>
    <main class="table">
      <section class="panel stage" aria-label="The inn">
        <Rooms/>
        <Counter/>
      </section>
      <Board/>
      <Pages/>
    </main>
    <WhyDialog/>
    <tooltips.Tooltips/>
  </div>
}
