.section { --gauge: 2.4px; }
