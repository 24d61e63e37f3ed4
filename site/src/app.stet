import widgets/tooltips

import ./chalkboard { Chalkboard }
import ./controls { Controls }
import ./game
import ./note { Note }
import ./roster { Roster }
import ./sprites { Portrait }
import ./stage { Stage }

view Page() {
  <div class="page">
    <Masthead/>
    <main>
      <div class="scene">
        <hgroup>
          <h2>{game.level.title}</h2>
          <p>{game.level.tip}</p>
        </hgroup>
        <Stage/>
        <Roster/>
      </div>
      <div class="desk">
        <Chalkboard/>
        <Controls/>
        <Note/>
      </div>
    </main>
    <tooltips.Tooltips/>
  </div>
}

view Masthead() {
  <header>
    <Portrait thing={:homework} mood={:hungry}/>
    <hgroup>
      <h1>"The Homework " <em>"Bites Back"</em></h1>
      <p>"Reverse who eats whom, and get the homework to the front door."</p>
    </hgroup>
  </header>
}
