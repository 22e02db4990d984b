// The files that --routes names, read as one list, and the rules for one that's empty.
part routes_files_proofs

import cli
import ./list_file { Fault, read_list }
import ./roa { Route }
import ./watch { RouteSource }

// One value serves a whole run, from the plan's reading to a push's last.
pub type RoutesFiles {
  pub readonly files: List<cli.File>,
  pub readonly allow_empty: Bool,
  had_entries: Set<Text>,  // the names of those that have ever been read and not found empty
}

pub fn RoutesFiles.new(files: [cli.File], allow_empty: Bool) -> RoutesFiles {
  RoutesFiles { files: copy files, allow_empty, had_entries: Set() }
}

// Returns each route that any of the files lists, once and where it first appears, or fails with a
// Fault.
pub fn RoutesFiles.read_routes(edit self) -> List<Route> {
  claim if succeeds {
    is_from_files(result, @files, @allow_empty) and result == Set.of(announced()).keys()
  }

  // No file that had entries is ever taken as empty, even if the reading that saw them failed.
  claim @follows(old self)
  claim if succeeds { not has_read_emptied_file(old @had_entries) }

  // The files are read in the options' order, and one that's named again isn't read again.
  claim before read_list<Route>(file, _) {
    files = old @files
    any at in 0..files.size { file == files[at] and has_read_just(files[..at]) }
  }

  claim before read_list<Route>(file, _) {
    every read_list<Route>(earlier, _) returned _ { earlier.text() != file.text() }
  }

  var routes = List<Route>(), first_empty: cli.File? = none
  for at, file in @files {
    invariant has_read_just(@files[..at]) and routes == announced()
    invariant if first_empty is none {
      (@allow_empty or not has_read_empty_file()) and not has_read_emptied_file(old @had_entries)
    }

    invariant @follows(old self)
    invariant has_every_entry(routes)

    // A pipe would have nothing left for a second read.
    if @files[..at].any(earlier => earlier.text() == file.text()) { continue }

    entries = read_list(file, line => Route.parse(line)) catch fault {
      if fault is :malformed(_) { @had_entries.add(file.text()) }
      fail fault
    }

    if entries.size > 0 { @had_entries.add(file.text()) }
    if entries.is_empty() and not @may_be_empty(file) and first_empty is none { first_empty = file }
    routes.append(entries)
  }

  // One router's export can fail while the others succeed.
  if first_empty is some(file) { fail @empty_fault(file) }

  Set.of(routes).keys()
}

// A file that goes empty looks like a failed export, so the flag doesn't excuse it.
fn RoutesFiles.may_be_empty(self, file: cli.File) -> Bool {
  @allow_empty and not @had_entries.has(file.text())
}

fn RoutesFiles.empty_fault(self, file: cli.File) -> Fault {
  if not @had_entries.has(file.text()) {
    return list_file.no_entries_in(file, "--allow-empty-routes")
  }

  :empty(
    "{file.text()} has no entries, but had entries earlier. "
      + "If that's intended, push again with --allow-empty-routes."
  )
}

// A push's watch reads them again this way.
pub RoutesFiles is RouteSource {
  fn read(edit self) -> RouteSource.read {
    claim @follows(old self)
    claim if result is :found(:listed(routes)) {
      is_from_files(routes, @files, @allow_empty) and not has_read_emptied_file(old @had_entries)
    }

    routes = @read_routes() catch fault {
      if fault is :interrupted(file) { return :interrupted(file) }
      return :found(:faulty(fault.message()))
    }

    :found(:listed(routes))
  }
}
