import widgets/dialog
import widgets/toasts
import widgets/tooltips
import ./current
import ./keys
import ./session
import ./views/advice { Advice }
import ./views/bench { Bench, Caves }
import ./views/cabinet { Cabinet }
import ./views/chapters { Chapters }
import ./views/diary { Diary }
import ./views/glass { Glass }
import ./views/help { Help }
import ./views/next_minute { NextMinute }
import ./views/notices { Notices }
import ./views/roster { Roster }
import ./views/top_bar { TopBar }

// A game is replaced only when the keeper starts a tank, or another tab has played on.
claim never uses current.replace except [session.start, session.follow_other_tab]

view Page() {
  <div class="page dark" on.keydown={keys.press(event)}>
    <TopBar/>
    <main>
      <div class="tank-side">
        <Glass/>
        <Notices/>
        <Advice/>
        <div class="planning"><NextMinute/><Caves/></div>
        <Bench/>
      </div>
      <div class="notes-side"><Roster/><Diary/></div>
      <Cabinet key={session.game_number}/>
    </main>
    if session.sheet == :chapters { <Chapters/> }
    if session.sheet == :help { <Help/> }
    <dialog.ConfirmDialog/>
    <toasts.ToastList/>
    <tooltips.Tooltips/>
  </div>
}
