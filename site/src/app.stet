import ./address
import ./cloth
import ./evening_bar { EveningBar }
import ./invitation { Invitation }
import ./lettering { Lettering }
import ./needlework { Textures, Thread }
import ./notes { Notes }
import ./speech_panel { SpeechPanel }
import ./stage { Stage }
import ./verdict { Verdict }

with address.Copier = address.BrowserCopier {}

const title = "And Finally, My Mother"

view Page() {
  <main class="light {cloth.panel.name}">
    <Textures/>
    <header>
      <hgroup>
        <h1>
          <svg viewBox="-3 -21 310 31" role="img" aria-label={title}>
            <Thread d={Lettering(title).path()}/>
          </svg>
        </h1>
        <p>"His speech is stitched from his trousers. She knitted them, and she comes last."</p>
        if address.news == :unravelled { <p role="alert">"That link has come unravelled."</p> }
      </hgroup>
      <Verdict/>
    </header>
    <div class="panels">
      <Stage/>
      <SpeechPanel/>
      <Invitation/>
    </div>
    <EveningBar/>
    <Notes/>
  </main>
}
