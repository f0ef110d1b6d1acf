// The tests in scenes/ run the real main on a simulated machine, with a file for each subject. They
// start here, since no other module can name `main`.
import server/scenarios
import ./samples { entry, report_of }

// Runs a test's commands on a machine that has a report with three survivors.
pub fn with_tool(scene: fn()) {
  report = report_of([entry(1, "Math"), entry(2, "Math"), entry(3, "Logic")])
  scenarios.run(main, autostart: false, files: [("report", report)], scene)
}
