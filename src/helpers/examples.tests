// The files in examples/.

pub const tuck_box: [u8] = embed "../../examples/tuck-box.json"
pub const tuck_box_plan: [u8] = embed "../../examples/tuck-box-plan.json"
pub const tuck_box_dieline: [u8] = embed "../../examples/tuck-box.dxf"
pub const good_sleeve: [u8] = embed "../../examples/good-sleeve.json"
pub const bad_sleeve: [u8] = embed "../../examples/bad-sleeve.json"
