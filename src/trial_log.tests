import calls { Edit, Seen }
import test_tabs { css }
import server/scenarios
import ./helpers { Team, add_backup, add_trial, february }
import ./main { play }
import ./records { Report }
import ./trials

with scenarios

test "the log has every trial, and finds every failure whatever became of it" with test_tabs {
  play(() => {
    team = Team()
    tab = team.lena.open_tab("/trials")
    expect tab.is_visible("No trials have been recorded yet.")

    backup = add_backup(team.ann, team.assays, february(25))
    failure = Report { outcome: :failed, tried_on: february(26), notes: "" }
    _ = add_trial(team.bo, backup, :failed, february(25), "Checksum mismatch")
    corrected = add_trial(team.ann, backup, :failed, february(26))
    _ = team.ann.send(Server.trials.correct(corrected, Edit.of(failure, Report {
      ..failure,
      outcome: :worked,
    })))

    withdrawn = add_trial(team.bo, backup, :failed, february(26))
    team.bo.send(Server.trials.withdraw(withdrawn, Seen.of(failure), "Wrong backup"))
    _ = add_trial(team.ann, add_backup(team.ann, team.holes, february(27)), :worked)

    rows: List<Text> = [
      "Drill holes, Feb 27, 2027 Worked Mar 1, 2027 ann Proven",
      "Assays, Feb 25, 2027 Failed withdrawn Feb 26, 2027 bo Proven",
      "Assays, Feb 25, 2027 Worked corrected Feb 26, 2027 ann Proven",
      "Assays, Feb 25, 2027 Failed Feb 25, 2027 bo Checksum mismatch Proven",
    ]
    tab.reload()
    expect tab.texts(css("tbody tr")) == rows
    tab.visit("/trials?filter=outcome:failed")
    expect tab.texts(css("tbody tr")) == rows[1..]
    tab.visit("/trials?search=checksum")
    expect tab.texts(css("tbody tr")) == rows[3..]

    // The first is the day of two trials, and the second that of a backup.
    tab.visit("/trials?search=feb+26")
    expect tab.texts(css("tbody tr")) == rows[1..3]
    tab.visit("/trials?search=feb+27")
    expect tab.texts(css("tbody tr")) == rows[..1]
  })
}
