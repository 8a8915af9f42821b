# Fill Between Cross Sections

A TCP server that compares streamed seabed profiles with a reclamation design, and returns running volumes of sand to add and material to remove.
