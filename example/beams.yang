module beams {
  yang-version 1.1;
  namespace "urn:example:beams";
  prefix beams;

  import radio { prefix radio; }

  feature beamforming;
  feature tracking { if-feature beamforming; }

  augment "/radio:cell" {
    if-feature beamforming;
    container antenna {
      leaf beam-count { type uint8; mandatory true; }
      container tracking {
        if-feature tracking;
        leaf interval { type uint16; units milliseconds; }
      }
    }
  }
}
