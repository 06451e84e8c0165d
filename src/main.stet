// cocoa-districts VILLAGES ROADS OFFICERS [--cooperatives FILE]
//     [--current FILE [--max-changes N] [--hold VILLAGE]...] [--save FILE]
import cli
import io
import system
import ./bundles { NoValidPlan }
import ./comparison { Comparison }
import ./district { District }
import ./hold { BadHold, find_held }
import ./limit { Count, TooManyChanges, changes_of, parse_count }
import ./old_planner
import ./partial { assigned, is_same_plan }
import ./plan { has_valid_plan, is_valid }
import ./report { lost_hold_warning, report }
import ./rows { BadSheet }
import ./sheets { CooperativeList }

type CountText = Text where parse_count(it) is not none, "must be a whole number, 0 or more"

// Evens out buying officers' territories, keeping each connected by road and cooperatives whole.
data Options {
  villages: cli.File,       // CSV with the columns village, sacks and cooperative
  roads: cli.File,          // CSV with the columns from and to
  officers: cli.File,       // CSV with the columns officer and depot
  cooperatives: cli.File?,  // CSV with the column cooperative; refuse any that it doesn't list
  current: cli.File?,       // CSV with the columns village and officer; start from this plan
  max_changes: CountText?,  // take at most N villages from their current officers
  hold: List<Text>,         // keep this village with its current officer
  save: cli.File?,          // also write the new plan here, for --current; never overwrites
}
  where max_changes is none or current is not none, "--max-changes needs --current",
    hold.is_empty() or current is not none, "--hold needs --current"

Options is cli.Cli {
  villages as "VILLAGES",
  roads as "ROADS",
  officers as "OFFICERS",
  cooperatives as "--cooperatives FILE",
  current as "--current FILE",
  max_changes as "--max-changes N",
  hold as "--hold VILLAGE",
  save as "--save FILE"
}

table Cause     | exit_code: u8 {
  no_valid_plan | 1
  bad_input     | 2
  lost_output   | 3
  old_module    | 4
  over_limit    | 5
}

type Failure { cause: Cause, message: Text }

// The command line library prints the help.
claim never uses Stdout except [run, cli.read, cli.report]

// Rule 10: `io.save_new` writes all of a file or none, and only under a name that's free.
claim never uses files except [files.read, io.save_new]
claim never uses files except [run]

fn read_sheet(file: cli.File) -> Text {
  io.read_text(file.path()) catch e {
    fail Failure { cause: :bad_input, message: "{e.unquoted()}" }
  }
}

fn bad_file(file: cli.File, message: Str) -> Failure {
  Failure { cause: :bad_input, message: "{file}: {message}" }
}

fn read_district(options: Options) -> District {
  allowed: CooperativeList? = if options.cooperatives is some(file) {
    sheets.read_cooperatives(read_sheet(file)) catch BadSheet(e) { fail bad_file(file, e.message) }
  } else {
    none
  }

  villages = read_sheet(options.villages)
  roads = read_sheet(options.roads)
  officers = read_sheet(options.officers)
  sheets.read_district(villages, roads, officers, allowed) catch mistake {
    file = match mistake.sheet {
      :villages => options.villages
      :roads => options.roads
      :officers => options.officers
    }

    fail bad_file(file, mistake.message)
  }
}

fn read_current(district: District, file: cli.File) -> List<Size?> {
  sheets.read_plan(district, read_sheet(file)) catch BadSheet(e) { fail bad_file(file, e.message) }
}

fn compare(options: Options, district: District) -> Comparison {
  claim if succeeds { identical(result.district, district) }

  // The old plan is the current sheet's if there is one, and otherwise the old module's.
  claim if options.current is not none { old_planner.run never called }
  claim if succeeds and options.current is some(file) {
    any read_current(given, opened) returned current {
      identical(given, district) and identical(opened, file) and result.old_plan == current
    }
  }

  claim if succeeds and options.current is none {
    any old_planner.run(planned) returned plans {
      identical(planned, district)
        and is_same_plan(result.old_plan, plans.traded)
        and any Comparison.new(_, given) returned made {
          given == plans and identical(made, result)
        }
    }
  }

  // Rule 5.
  claim if fails Failure { cause: :no_valid_plan, .. } { not has_valid_plan(district) }

  // Rule 9.
  claim if succeeds and options.max_changes is some(text) and parse_count(text) is some(most) {
    changes_of(result.old_plan, result.new_plan) <= most
  }

  claim if succeeds and result.limit is some(limit) {
    options.max_changes is some(text) and parse_count(text) == limit.max_changes
  }

  claim if fails Failure { cause: :over_limit, .. } {
    any read_current(_, _) returned current { not is_valid(district, assigned(current)) }
  }

  // Rule 11 is about the villages that were named.
  claim if succeeds and options.current is not none {
    any find_held(given, _, names) returned held {
      identical(given, district) and names == options.hold and result.held == held
    }
  }

  {
    if options.current is some(file) {
      max_changes: Count? = if options.max_changes is some(text) { parse_count(text) } else { none }
      current = read_current(district, file)
      held = find_held(district, current, options.hold)
      Comparison.from_current(district, current, max_changes, held)
    } else {
      Comparison(district, old_planner.run(district))
    }
  } catch e {
    fail match e {
      Failure(failure) => failure
      BadHold(mistake) => Failure { cause: :bad_input, message: "--hold: {mistake.message}" }
      old_planner.Failure(failure) => Failure {
        cause: :old_module,
        message: "the old Python module failed: {failure.message}",
      }
      TooManyChanges(refusal) => {
        villages = refusal.count.with_noun("village", "villages")
        Failure {
          cause: :over_limit,
          message: "repairing the current plan changes {villages}, and the limit is {refusal.max_changes}",
        }
      }
      NoValidPlan(refusal) => {
        village = district.villages[refusal.village].name
        Failure {
          cause: :no_valid_plan,
          message: "no plan keeps cooperatives whole and territories connected; look near {village}",
        }
      }
    }
  }
}

fn run(options: Options) {
  // All that's printed is the report, of the district that was read and its old plan.
  claim never uses Stdout except [io.write_stdout]
  claim before io.write_stdout(output) {
    any report(comparison) returned text {
      output == text.bytes
        and (any read_district(_) returned district { identical(comparison.district, district) })
        and any compare(given, _) returned made {
          identical(given, options) and identical(made, comparison)
        }
    }
  }

  // Rule 10: all that's saved is the new plan, and there's no report until it has been.
  claim compare.calls.size <= 1
  claim before io.save_new(_, saved) {
    any sheets.plan_sheet(district, owners) returned text {
      saved == text.bytes and any compare(_, _) returned made {
        identical(district, made.district) and owners == made.new_plan
      }
    }
  }

  claim before io.write_stdout(_) { options.save is none or io.save_new returned _ }

  // It only succeeds once the report has been written.
  claim if succeeds { io.write_stdout returned _ }

  // Rule 5.
  claim if fails Failure { cause: :no_valid_plan, .. } {
    any read_district(_) returned district { not has_valid_plan(district) }
  }

  // Rule 8.
  claim before report(comparison) {
    if options.cooperatives is some(file) {
      any read_sheet(opened) returned text {
        any sheets.read_cooperatives(given) returned list {
          identical(opened, file)
            and given == text
            and sheets.are_allowed(list, comparison.district.cooperatives)
        }
      }
    }
  }

  district = read_district(options)
  comparison = compare(options, district)
  for village in comparison.lost_holds() {
    Log.line("cocoa-districts: {system.unquoted_line(lost_hold_warning(comparison, village))}")
  }

  if options.save is some(file) {
    io.save_new(file.path(), sheets.plan_sheet(district, comparison.new_plan)) catch e {
      fail Failure { cause: :lost_output, message: "{e.unquoted()}" }
    }
  }

  io.write_stdout(report(comparison)) catch e {
    fail Failure { cause: :lost_output, message: "the output is incomplete: {e}" }
  }
}

fn main() -> u8 {
  options = cli.read<Options>("cocoa-districts") catch e { return cli.report(e) }
  run(options) catch failure {
    return io.report(
      failure.cause.exit_code,
      "cocoa-districts: {system.unquoted_line(failure.message)}",
    )
  }

  0
}
