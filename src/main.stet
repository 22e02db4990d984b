// roa-publisher changes a set of route origin authorizations in an order that drops no route.
import cli
import sockets
import ./command_plan { show_plan }
import ./command_push { push_plan }
import ./exit
import ./options { Command, Options }
import ./plan
import ./push
import ./registry { Registry }
import ./routes_files { RoutesFiles }
import ./watch { RouteSource }

// Every write is made by push.run, for push_plan, so their claims cover them all.
claim never uses Registry.write except [push.run]
claim never uses push.run except [push_plan]
claim never uses network except [registry.Api.list, registry.Api.write]

// Before a push begins, only show_plan reads the registry, and it checks the files first.
claim never uses Registry.list except [command_plan.read_current, push.run]
claim never uses command_plan.read_current except [show_plan]

// Every plan is made by way of plan.choose, so show_plan's claims about that cover the planner.
claim never uses plan.make except [plan.choose]

// The routes are read once for the plan, and after that only by a push's watch.
claim never uses RoutesFiles.read_routes except [show_plan, RouteSource.read]
claim never uses RouteSource.read except [watch.take_reading]

fn run(command: Command) -> u8 {
  // So `plan` writes nothing, since every write is made by way of push_plan.
  claim if command is :plan(_) { push_plan never called }

  match command {
    :plan(inputs) => exit.code_of(() => { _ = show_plan(inputs) })
    :push(inputs, limit, patience) => {
      // A write that's under way gets its answer, and then there's time to save a wait and report.
      grace = inputs.timeout + 5s
      (exit_code, _) = sockets.until_signal([:int, :term, :hup], grace, () => {
        exit.code_of(() => push_plan(inputs, limit, patience))
      })

      exit_code
    }
  }
}

fn main() -> u8 {
  given = cli.read<Options>("roa-publisher", reject_repeats: true) catch e { return cli.report(e) }

  run(given.command)
}
