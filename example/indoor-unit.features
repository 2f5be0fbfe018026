# The features that the indoor unit reports.
ran-common:power-saving
beams:beamforming
