import widgets/dialog
import widgets/toasts
import widgets/tooltips
import ./keys
import ./session
import ./views/advice { Advice }
import ./views/bench { Bench }
import ./views/cabinet { Cabinet }
import ./views/chapters { Chapters }
import ./views/diary { Diary }
import ./views/glass { Glass }
import ./views/help { Help }
import ./views/notices { Notices }
import ./views/roster { Roster }
import ./views/top_bar { TopBar }

view Page() {
  <div class="page dark" on.keydown={keys.press(event)}>
    <TopBar/>
    <main>
      <div class="tank-side">
        <Glass/>
        <Notices/>
        <Advice/>
        <Bench/>
      </div>
      <div class="notes-side"><Roster/><Diary/></div>
      <Cabinet key={session.game_number}/>
    </main>
    if session.sheet == :chapters { <Chapters/> }
    if session.sheet == :help { <Help/> }
    <dialog.ConfirmDialog/>
    <toasts.ToastList/>
    <tooltips.Tooltips/>
  </div>
}
