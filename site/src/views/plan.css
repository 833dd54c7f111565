.plan { height: 100% }
svg { display: block; width: 100%; height: 100%; overflow: visible; user-select: none }
