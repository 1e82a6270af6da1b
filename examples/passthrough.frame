frame Mixed reality, deferred lighting

input camera.L camera.R history.L history.R lens_map
output panel next_history.L next_history.R

# Work that the eyes share.
pass menu             writes menu
pass shadow_casters   writes shadow_raw
pass shadow_filter    reads shadow_raw  writes shadow
pass sky_probe        writes sky

# The left eye.
pass geometry.L       writes albedo.L normal.L depth.L
pass occlusion.L      reads normal.L depth.L  writes ao.L
pass lighting.L       reads albedo.L normal.L depth.L ao.L shadow sky  writes hdr.L
pass particles.L      reads depth.L  writes hdr.L
pass antialias.L      reads hdr.L history.L  writes next_history.L
pass bloom.L          reads next_history.L  writes glow.L
pass tonemap.L        reads next_history.L glow.L  writes scene.L

# The right eye.
pass geometry.R       writes albedo.R normal.R depth.R
pass occlusion.R      reads normal.R depth.R  writes ao.R
pass lighting.R       reads albedo.R normal.R depth.R ao.R shadow sky  writes hdr.R
pass particles.R      reads depth.R  writes hdr.R
pass antialias.R      reads hdr.R history.R  writes next_history.R
pass bloom.R          reads next_history.R  writes glow.R
pass tonemap.R        reads next_history.R glow.R  writes scene.R

# The room, from the cameras. Only the right eye's picture gets a hand mask, so these don't fold.
pass denoise.L        reads camera.L  writes clean.L
pass denoise.R        reads camera.R  writes clean.R
pass find_hands       writes hands
pass rectify.L        reads clean.L  writes room.L
pass rectify.R        reads clean.R hands  writes room.R

pass compose          reads scene.L scene.R room.L room.R menu  writes layers
pass lens_warp        reads layers lens_map  writes panel

# Left over from debugging. Nothing reads these.
pass show_normals.L   reads normal.L  writes debug_view.L
pass histogram        reads hdr.L hdr.R  writes exposure
