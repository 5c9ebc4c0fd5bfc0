// sitting --size W H --eyes X Y --crown Y --chin Y --background COLOR APPLICATION...
//
// RULES_URL and CENTER_URL say where the general rules and the application center's rules are.
import cli
import client
import io
import settings
import system
import tasks
import time { Date }
import zone
import ./application { Application, Assessment }
import ./crop { Photo }
import ./plan { Plan, Sitting }
import ./report
import ./retake
import ./server { Server }
import ./terms { Background }
import ./archive

type Position = Int where 0 <= it <= retake.max_side
type Applications = List<Application> where it.size > 0

// Finds which applications can share a crop of one photograph, and which need another.
// Positions are in pixels from the photograph's top left corner.
data Options {
  applications: Applications,  // such as us-visa, or us-visa@2027-03-15 for a day of its own
  size: (Position, Position),  // the photograph's size
  eyes: (Position, Position),  // the point midway between the eyes
  crown: Position,             // the top of the head
  chin: Position,              // the bottom of the chin
  background: Background,      // the color behind the head
  on: Date?,                   // the day that the applications are handed in, if it isn't today
}
  where crown < eyes.1 < chin, "the eyes must be below the crown and above the chin",
    chin <= size.1 and 0 < eyes.0 < size.0, "the face must be inside the photograph"

Options is cli.Cli {
  applications as "APPLICATION",
  size as "--size WIDTH HEIGHT",
  eyes as "--eyes X Y",
  crown as "--crown Y",
  chin as "--chin Y",
  background as "--background COLOR",
  on as "--on DATE"
}

fn Options.sitting(self) -> Sitting {
  claim (result.photo.width, result.photo.height) == @size
  claim (result.photo.center, result.photo.eyes) == @eyes
  claim result.photo.crown == @crown and result.photo.chin == @chin
  claim result.background == @background

  (width, height) = @size
  (center, eyes) = @eyes
  photo = Photo { width, height, center, crown: @crown, eyes, chin: @chin }
  Sitting { photo, background: @background }
}

table Ending      | exit_code: u8 {
  all_cropped     | 0
  needs_attention | 1
  bad_setting     | 2
  unanswered      | 3
  output_lost     | 4
}

fn ending_of(assessments: [Assessment], plan: Plan) -> Ending {
  if assessments.any(assessment => assessment.outcome is :unanswered(_)) { return :unanswered }
  is_disputed = assessments.any(assessment => assessment.outcome is :disputed(_))
  if is_disputed or not plan.retakes.is_empty() { :needs_attention } else { :all_cropped }
}

fn saved_rules_folder() -> Path {
  settings.path("XDG_STATE_HOME/sitting")
    else settings.path("LOCALAPPDATA/sitting")
    else settings.path("HOME/.local/state/sitting")
    else fail settings.invalid("HOME", "it isn't set")
}

fn connect() -> (Server, Server) {
  general = settings.url("RULES_URL") else fail settings.invalid("RULES_URL", "it isn't set")
  center = settings.url("CENTER_URL") else fail settings.invalid("CENTER_URL", "it isn't set")
  folder = saved_rules_folder()
  (server.at(general, folder), server.at(center, folder))
}

fn assess(options: Options, today: Date, general: Server, center: Server) -> List<Assessment> {
  // Rules are saved under the day of their check, whatever day they're wanted for.
  claim before archive.Archive.save(_, _, saved) { saved.checked_on == today }

  // No application is left out.
  claim every asked in options.applications {
    any assessment in result { assessment.application == asked }
  }

  applications = Set.of(options.applications).keys()
  names = applications.map(application => application.name)
  sitter = options.sitting().photo.proportions()

  // The report says what went wrong with a call, so the client needn't log it.
  with Http = client.new_pool(quiet: true) {
    (from_general, from_center) =
      tasks.all(() => general.catalog(names, today), () => center.catalog(names, today))
    applications.map(
      application => application.assess(options.on else today, from_general, from_center, sitter)
    )
  }
}

fn main() -> u8 {
  options = cli.read<Options>("sitting") catch e { return cli.report(e) }
  (general, center) = connect() catch e {
    return io.report(Ending.bad_setting.exit_code, "sitting: {e}")
  }

  local = zone.local(system.time_zone()) catch e {
    return io.report(Ending.bad_setting.exit_code, "sitting: {e}")
  }

  assessments = assess(options, local.to_local(Clock.now()).date, general, center)
  sitting = options.sitting()
  answer = plan.make(sitting, assessments.flat_map(assessment => assessment.orders()))
  io.write_stdout(report.text(sitting, assessments, answer)) catch e {
    return io.report(Ending.output_lost.exit_code, "sitting: the output is incomplete: {e}")
  }

  ending_of(assessments, answer).exit_code
}
