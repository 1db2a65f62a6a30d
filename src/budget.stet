// How the tolerance is spent. Each length here is in tolerances.
//
// A point of the scan has to end up within 1 of the file that `decode` writes. It gets there in two
// steps: it's within `max_error` of the model, and rounding the model to STL takes under the rest.
// PLY and OBJ round nothing. A triangle of the scan is within `max_error` in one of three ways:
//
// - It lies in one height-coded face, whose survey held it to `max_survey_error` (survey.stet).
// - It was measured against the decoded model, and found to be covered (covering.stet).
// - It was kept, and only rounded to the grid (packed_mesh.stet).
//
// Rounding the cage and the heights needs no share of its own, since the scan is measured against
// them as they're stored. audit.stet has its own limits, so that a slip here can't loosen them.
import ./packed_mesh

// No point of a scan is further than this from a model that's made of it.
pub const max_error = 0.993

// This is left for rounding to STL, which takes under 0.006 within 100,000 of the origin.
pub const max_stl_shift = 1.0 - max_error

// A little under `max_error`, to allow for rounding in the floats.
pub const max_survey_error = 0.99

// covering.stet would never finish cutting around a point that's exactly at its limit, so the
// center of a piece may only be this fraction of the limit away. That still passes whatever a
// survey does.
pub const max_center_fraction = 0.999

expect max_survey_error < max_center_fraction * max_error

// Each coordinate of a kept triangle is rounded to this, which moves a point by under one step.
pub const grid_step = 1.0 / F64(packed_mesh.grid_steps)

expect grid_step < max_error

// A model with no heights is that close to its scan, so STL may move its points by a step more.
pub const max_stl_shift_if_all_kept = grid_step

expect grid_step + max_stl_shift_if_all_kept <= 1.0

// The other way, no point of the file may be further than this from the scan, or it would be a lid
// over an opening (holes.stet). A face's heights leave the same room for STL.
pub const max_lid_gap = 2.0
pub const max_face_gap = max_lid_gap - max_stl_shift
