// Writes out the report that a test expects from `encode`. The test then compares all of it, but
// only has to spell out what became of the faces. This shares no code with report.stet.
import server/scenarios { CommandResult }

// The parts of a report that a test has to get right, but isn't about.
pub data Figures {
  vertices: Int,
  triangles: Int,
  bytes: Int,
  reach: Text,
  unreached: Int = 0,
  tolerance: Text = "0.01",
}

// Each face has heights.
pub fn Figures.with_heights(
  self,
  faces: Int,
  levels: Str,
  heights: Int,
  kept: Int = 0,
  error: Str = no_error,
) -> CommandResult {
  outcome = [
    "cage       {faces} faces: {faces} height-coded, 0 fallback",
    "levels     {levels}",
    "stored     {heights} heights, {kept} ordinary triangles",
  ]

  @report(outcome, error, listed: [])
}

// Each face is listed as using the fallback, so every triangle is kept.
pub fn Figures.with_fallbacks(self, listed: [Str]) -> CommandResult {
  outcome = [
    "cage       {listed.size} faces: 0 height-coded, {listed.size} fallback",
    "levels     none",
    "stored     0 heights, {@triangles} ordinary triangles",
  ]

  @report(outcome, no_error, listed)
}

const no_error = "largest 0.0000, mean 0.0000"

fn Figures.report(self, outcome: [Text], error: Str, listed: [Str]) -> CommandResult {
  bits = F64(8 * @bytes) / F64(@vertices)
  var stdout = """
    scan       {@vertices} vertices, {@triangles} triangles
    {outcome.join("\n")}
    model      {@bytes} bytes, {bits.to_fixed(2)} bits for each vertex of the scan
    tolerance  {@tolerance}
    error      {error}
    reach      {@reach}
    unreached  {@unreached} vertices of the scan

    """

  for face in listed { stdout.add("fallback   {face}\n") }
  CommandResult { stdout }
}
