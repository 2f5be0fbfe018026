// Helpers for the tests that run the real main on a simulated machine.
import server/scenarios { CommandResult, write_file }

// Writes a module whose body starts on line 3. `header` has its prefix, and any imports.
pub fn write_module(name: Str, header: Str, body: [Str]) {
  head = "yang-version 1.1; namespace \"urn:{name}\"; {header}"
  write_file("{name}.yang", "module {name} \{\n{head}\n{body.join("\n")}\n}\n")
}

// The header of a module that deviates the module radio.
pub const on_radio = `prefix dev; import radio { prefix r; }`

pub fn printed(lines: Str, stderr: Str = "") -> CommandResult {
  CommandResult { stdout: "{lines}\n", stderr }
}
